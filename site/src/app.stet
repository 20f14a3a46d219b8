import browser
import icons { Icon }
import widgets/dialog
import widgets/shortcuts { Command }
import widgets/tooltips
import ./history
import ./input
import ./menus
import ./notice
import ./panel
import ./pause
import ./rules/job { Job }
import ./saves
import ./session
import ./sound
import ./speaker { Speaker, WebAudio }
import ./stage
import ./thumbs

with Speaker = WebAudio {}

// Only the player can give up a saved job, by agreeing to it or by starting again.
claim before saves.give_up(_) { dialog.confirm returned true }
claim never uses saves.wipe except [session.start_again]

// Unless a job is carried on from a save, it's just a new one, and is recorded from its start.
claim before session.play(next) {
  saves.take_up called or (identical(next.job, Job(next.job.wall)) and next.recording is not none)
}

// Nothing but the news of a tick, such as the last pane going in, adds to the logbook.
claim never uses history.enter except [session.announce]

type Shortcut = pause | pause_or_carry_on | start_again | mute

const commands = [
  Command { id: Shortcut.pause_or_carry_on, label: "Pause, or carry on", keys: "p" },
  Command { id: Shortcut.pause, label: "Pause", keys: "escape" },
  Command { id: Shortcut.start_again, label: "Start again", keys: "r" },
  Command { id: Shortcut.mute, label: "Sound", keys: "m" },
]

var listener = shortcuts.Listener()

fn press(key: KeyEvent) {
  if session.phase == :playing and input.press(key) { key.prevent_default() }
}

// A key that's pressed in a dialog never reaches the page's own handler, so this listens above it.
task hear_shortcuts {
  window.on_keydown(key => run_shortcut(key), capture: true)
  await sleep(forever)
}

fn shortcut_for(key: KeyboardEvent) -> Shortcut? {
  // When nothing has the focus, Stet follows a key with a copy of it, which isn't a second press.
  if key.repeat or not key.is_trusted { return none }

  // Shortcuts go by their letters and moving by a key's place, so in some layouts they clash.
  if input.moves_her(key.code) { return none }
  pressed = KeyEvent {
    key: key.key,
    code: key.code,
    shift: key.shift_key,
    ctrl: key.ctrl_key,
    alt: key.alt_key,
    meta: key.meta_key,
    in_text_field: key.target?.as<HTMLInputElement>()?.type == "text",
  }

  @listener.press(pressed, commands)
}

fn run_shortcut(key: KeyboardEvent) {
  match (shortcut_for(key) else return, session.phase) {
    (:mute, _) => sound.toggle()
    (:pause | :pause_or_carry_on, :playing) => session.pause()
    (:pause_or_carry_on, :paused) => pause.resume()
    (:start_again, :paused) if not pause.is_asking => session.start_again()
    else => return
  }

  key.prevent_default()
}

// The browser takes each repeat of a held key for a new press, of whichever button or dialog the
// first one has brought up.
task ignore_repeats {
  window.on_keydown(
    key => if key.repeat and key.key is "Escape" | "Enter" | " " { key.prevent_default() },
    capture: true,
  )
  await sleep(forever)
}

// Some browsers press a focused button when Space comes up, even if its going down was prevented.
fn release(key: KeyEvent) {
  if input.release(key) { key.prevent_default() }
}

view Page() {
  <main
    class="game dark phase-{session.phase.name}"
    on.keydown={press(event)}
    on.keyup={release(event)}
  >
    <stage.Outside/>
    <stage.Inside/>
    match session.phase {
      :title => <menus.Title/>
      :playing | :paused => {
        <panel.Advice/>
        <panel.Progress/>
      }
      :finished => <menus.Finished/>
    }
    <Tools/>
    if session.phase is :playing | :paused { <thumbs.Pad/> }
    if session.phase == :paused { <pause.Paused/> }
    <dialog.ConfirmDialog/>
    <notice.Board is_playing={session.phase == :playing}/>
    <tooltips.Tooltips/>
  </main>
}

view Tools() {
  <div class="tools" on.keydown={input.ignore_space(event)} on.keyup={input.ignore_space(event)}>
    <thumbs.Button
      class="icon"
      aria-label="Sound"
      data-tip="Sound"
      data-tip-keys="M"
      data-tip-side="bottom"
      aria-pressed={sound.is_on}
      on.press={sound.toggle()}
    >
      <Icon name={if sound.is_on { icons.volume_2 } else { icons.volume_x }}/>
    </thumbs.Button>
    if session.phase is :playing | :paused {
      <thumbs.Button
        class="icon"
        aria-label="Pause and help"
        data-tip="Pause and help"
        data-tip-keys="P"
        data-tip-side="bottom"
        on.press={session.pause()}
      >
        <Icon name={icons.pause}/>
      </thumbs.Button>
    }
  </div>
}
