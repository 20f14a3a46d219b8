// Keeps track of where each pane is. Panes are counted from 0 here, and shown from 1.
import json { Json }

pub type Workshop {
  // The panes that are waiting, in the order in which they'll be sent out.
  pub readonly list: List<Int>,
  pub readonly in_hand: Int?,
  // For each pane, whether it's in the window.
  pub readonly fitted: List<Bool>,
}
  // No pane is ever lost or doubled: each is on the list, in her hands or in the window.
  // allow(slow-guard): A window has at most 37 panes, and only this page writes the save.
  claim every pane in 0..@fitted.size {
    @list.count(it => it == pane) + one_if(@in_hand == pane) + one_if(@fitted[pane]) == 1
  }
  claim every pane in @list { 0 <= pane < @fitted.size }
  claim if @in_hand is some(pane) { 0 <= pane < @fitted.size }

pub Workshop is Json

fn one_if(is_so: Bool) -> Int {
  if is_so { 1 } else { 0 }
}

pub fn Workshop.new(pane_count: Size) -> Workshop {
  claim result.fitted.size == pane_count and result.in_hand is none
  claim every is_fitted in result.fitted { not is_fitted }

  var list = List<Int>()
  for pane in 0..pane_count { list.push(pane) }
  Workshop { list, in_hand: none, fitted: List.filled(pane_count, false) }
}

pub fn Workshop.is_fitted(self, pane: Int) -> Bool { @fitted.get(pane) == true }
pub fn Workshop.fitted_count(self) -> Int { @fitted.count(it => it) }

pub fn Workshop.is_done(self) -> Bool {
  claim result == (every is_fitted in @fitted { is_fitted })

  prove if @list.first() is some(pane) { @list.count(it => it == pane) > 0 and not @fitted[pane] }
  prove if @in_hand is some(pane) { not @fitted[pane] }
  @list.is_empty() and @in_hand is none
}

// Hands her the first pane on the list, if her hands are free.
pub fn Workshop.send_next(edit self) {
  claim @fitted == old @fitted
  claim if old @in_hand is none and not old @list.is_empty() {
    @in_hand == (old @list)[0] and @list == (old @list)[1..]
  } else {
    identical(self, old self)
  }

  if @in_hand is none and not @list.is_empty() { @in_hand = @list.remove(0) }
}

// Puts the pane in her hands into this opening, and returns false if it doesn't belong there.
pub fn Workshop.fit(edit self, opening: Int) -> Bool {
  claim result == (old @in_hand == opening)
  claim if not result { identical(self, old self) }
  claim if result { @in_hand is none and @list == old @list }
  claim @fitted.size == old @fitted.size
  claim every pane in 0..@fitted.size {
    @fitted[pane] == ((old @fitted)[pane] or (result and pane == opening))
  }

  if @in_hand != opening { return false }
  @fitted[opening] = true
  @in_hand = none
  true
}

// Sends a pane that's in the window or in her hands to the end of the list, to be made again.
pub fn Workshop.crack(edit self, pane: Int) {
  require @is_fitted(pane) or @in_hand == pane
  claim @list == old @list + [pane]
  claim @in_hand == (if old @in_hand == pane { none } else { old @in_hand })
  claim @fitted.size == old @fitted.size
  claim every other in 0..@fitted.size {
    @fitted[other] == ((old @fitted)[other] and other != pane)
  }

  if @in_hand == pane { @in_hand = none }
  @fitted[pane] = false
  @list.push(pane)
}
