import browser
import icons { Icon }
import notices { Notices }
import widgets/dialog
import widgets/shortcuts { Command }
import widgets/toasts
import widgets/tooltips
import ./input
import ./menus
import ./panel
import ./saves
import ./session
import ./sound
import ./speaker { Speaker, WebAudio }
import ./stage
import ./thumbs

with Speaker = WebAudio {}

// Only the player can give up a saved job.
claim before saves.give_up(_) { dialog.confirm returned true }

type Shortcut = pause | mute

const commands = [
  Command { id: Shortcut.pause, label: "Pause", keys: "p" },
  Command { id: Shortcut.pause, label: "Pause", keys: "escape" },
  Command { id: Shortcut.mute, label: "Sound", keys: "m" },
]

var listener = shortcuts.Listener()

fn press(key: KeyEvent) {
  if session.phase != :playing { return }
  if input.press(key) { key.prevent_default() }
  if key.repeat { return }
  match @listener.press(key, commands) else return {
    :pause => session.pause()
    :mute => sound.toggle()
  }
}

// The browser takes each repeat of a held key for a new press, of whichever button or dialog the
// first one has brought up.
task ignore_repeats {
  window.on_keydown(
    key => if key.repeat and key.key is "Escape" | "Enter" | " " { key.prevent_default() },
    capture: true,
  )
  await sleep(forever)
}

// Some browsers press a focused button when Space comes up, even if its going down was prevented.
fn release(key: KeyEvent) {
  if input.release(key) { key.prevent_default() }
}

view Page() {
  <main
    class="game dark phase-{session.phase.name}"
    on.keydown={press(event)}
    on.keyup={release(event)}
  >
    <stage.Outside/>
    <stage.Inside/>
    match session.phase {
      :title => <menus.Title/>
      :playing | :paused => {
        <panel.Advice/>
        <panel.Progress/>
        <Tools/>
        <thumbs.Pad/>
      }
      :finished => <menus.Finished/>
    }
    if session.phase == :playing { <Notices status class="notices"/> }
    if session.phase == :paused { <menus.Paused/> }
    <dialog.ConfirmDialog/>
    <toasts.ToastList/>
    <tooltips.Tooltips/>
  </main>
}

view Tools() {
  <div class="tools">
    <button
      class="icon"
      aria-label="Sound"
      data-tip="Sound"
      data-tip-keys="M"
      data-tip-side="bottom"
      aria-pressed={sound.is_on}
      on.click={sound.toggle()}
    >
      <Icon name={if sound.is_on { icons.volume_2 } else { icons.volume_x }}/>
    </button>
    <button
      class="icon"
      aria-label="Pause and help"
      data-tip="Pause and help"
      data-tip-keys="P"
      data-tip-side="bottom"
      on.click={session.pause()}
    >
      <Icon name={icons.pause}/>
    </button>
  </div>
}
