// The panel beside the window while she works: the pane in hand, the tally and the workshop list.
import browser
import ./rules/seal { Seal }
import ./seals
import ./session
import ./words

pub view Progress() {
  live workshop = session.job.workshop
  live tally = session.job.tally
  live church = session.job.wall.church
  live seal = Seal.of(@church, @tally)

  <section class="panel progress" aria-label="Progress">
    <dl class="tally">
      <div><dt>"Fitted"</dt><dd>"{@workshop.fitted_count()} of {@workshop.fitted.size}"</dd></div>
      <div><dt>"Cracked"</dt><dd>{@tally.cracks}</dd></div>
      <div><dt>"Time"</dt><dd>{words.clock(@tally.ticks)}</dd></div>
    </dl>
    <p class="open-seal" role="status">
      <seals.Emblem seal={@seal}/>{words.target(@church, @seal)}
    </p>
    <div class="panes">
      <div class="in-hand" role="status">
        <h2>"In hand"</h2>
        if @workshop.in_hand is some(pane) {
          <span class="pane" style.--hue={hue_of(pane)}>{pane + 1}</span>
        } else {
          <span class="pane none"><span class="sr-only">"Nothing"</span></span>
        }
      </div>
      <div>
        <h2>"Workshop list"</h2>
        if @workshop.list.is_empty() { <p class="muted">"No more panes are waiting."</p> }
        <ol id="workshop-list" aria-label="Workshop list" on.keydown={turn_page(event)}>
          for pane in @workshop.list {
            <li class="pane" style.--hue={hue_of(pane)}>{pane + 1}</li>
          }
        </ol>
      </div>
    </div>
    <Keys/>
  </section>
}

// When the list is one row, the browser scrolls it only by the arrow keys, and those move her.
fn turn_page(key: KeyEvent) {
  way = match key.key {
    "PageUp" => -1.0
    "PageDown" => 1.0
    else => return
  }

  list = document.element("ol#workshop-list")
  list.scroll_by(left: way * 0.85 * F64(list.client_width))
}

fn hue_of(pane: Int) -> F64 { session.panes[pane].color.hue }

pub view Keys(is_paused: Bool = false) {
  <dl class="keys">
    <div><dt><kbd>"←"</kbd><kbd>"→"</kbd></dt><dd>"Run, or steer"</dd></div>
    <div><dt><kbd>"↑"</kbd><kbd>"↓"</kbd></dt><dd>"Haul in, pay out"</dd></div>
    <div><dt><kbd>"Space"</kbd></dt><dd>"Kick off. Hold it to swing farther"</dd></div>
    if is_paused { <div><dt><kbd>"R"</kbd></dt><dd>"Start again"</dd></div> }
  </dl>
}

pub view Advice() {
  <p class="advice">{words.advice(session.job)}</p>
}
