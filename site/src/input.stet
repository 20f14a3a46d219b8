// What the player is holding down, as keyboard.stet and thumbs.stet report it.
import ./rules/climber { Controls, Way }

pub type Move = left | right | up | down | kick

// The share of the stick's width, around its middle, in which it does nothing.
const dead_zone = 0.24

pub data Stick { finger: Int? = none, run: Way = 0, pay_out: Way = 0 }

// Two keys may make the same move, so each is held by its own name.
var held_keys = Map<Text, Move>()
pub var stick = Stick {}
var is_kick_touched = false

// A tap can begin and end between two frames, and should still be a kick.
var has_fresh_kick = false

pub fn hold_key(name: Str, move: Move, is_repeat: Bool) {
  @held_keys[name] = move
  if move == :kick and not is_repeat { @has_fresh_kick = true }
}

// Returns false if the game wasn't holding this key.
pub fn release_key(name: Str) -> Bool { @held_keys.swap_remove(name) is not none }

pub fn push_stick(touch: PointerEvent) {
  @stick.finger = touch.id
  move_stick(touch)
}

pub fn move_stick(touch: PointerEvent) {
  if @stick.finger != touch.id { return }
  (across, down) = (touch.x / touch.width - 0.5, touch.y / touch.height - 0.5)
  @stick.run = tilt(across, down)
  @stick.pay_out = tilt(down, across)
}

// The stick has eight directions, so a small slant off one of them is ignored.
fn tilt(along: F64, beside: F64) -> Way {
  if along.abs() < max(dead_zone / 2.0, 0.45 * beside.abs()) { return 0 }
  if along < 0.0 { -1 } else { 1 }
}

pub fn release_stick(touch: PointerEvent) {
  if @stick.finger == touch.id { @stick = Stick {} }
}

pub fn touch_kick() {
  @is_kick_touched = true
  @has_fresh_kick = true
}

pub fn release_kick() { @is_kick_touched = false }

pub fn release_all() {
  @stick = Stick {}
  @is_kick_touched = false
  @held_keys = Map()
  @has_fresh_kick = false
}

// The controls for one tick.
pub fn read() -> Controls {
  kick = @has_fresh_kick or @is_kick_touched or is_held(:kick)
  @has_fresh_kick = false
  if @stick.finger is not none {
    return Controls { run: @stick.run, pay_out: @stick.pay_out, kick }
  }

  Controls { run: way(:left, :right), pay_out: way(:up, :down), kick }
}

fn is_held(move: Move) -> Bool { @held_keys.any((_, held) => held == move) }

fn way(backward: Move, forward: Move) -> Way {
  (if is_held(forward) { 1 } else { 0 }) - (if is_held(backward) { 1 } else { 0 })
}
