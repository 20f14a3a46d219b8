// The game's keys. A press is heard in this order:
//
// 1. `hear_first` gets it from the window, on any screen. It runs a shortcut, and then keeps the
//    browser from pressing a button that it shouldn't.
// 2. The element that has the focus may use it, as the workshop list and the logbook's rows do.
// 3. `press` gets it from the page's <main>, and moves her. A key in a dialog never gets that far.
import browser
import widgets/shortcuts { Command }
import ./input { Move }
import ./pause
import ./session
import ./sound

// These are places on the keyboard, so W, A, S and D are a cross in any layout.
table move_for(code: Str) -> Move? {
  "ArrowLeft" or "KeyA"  => :left
  "ArrowRight" or "KeyD" => :right
  "ArrowUp" or "KeyW"    => :up
  "ArrowDown" or "KeyS"  => :down
  "Space"                => :kick
  else                   => none
}

type Shortcut = pause | pause_or_carry_on | start_again | mute

const commands = [
  Command { id: Shortcut.pause_or_carry_on, label: "Pause, or carry on", keys: "p" },
  Command { id: Shortcut.pause, label: "Pause", keys: "escape" },
  Command { id: Shortcut.start_again, label: "Start again", keys: "r" },
  Command { id: Shortcut.mute, label: "Sound", keys: "m" },
]

var listener = shortcuts.Listener()

task listen_to_window {
  window.on_keydown(key => hear_first(key), capture: true)

  // Some browsers press a focused button when Space comes up, even if its going down was prevented.
  window.on_keyup(key => if is_unwanted_space(key) { key.prevent_default() }, capture: true)
  await sleep(forever)
}

fn hear_first(key: KeyboardEvent) {
  if shortcut_for(key) is some(shortcut) and run(shortcut) { key.prevent_default() }
  if is_unwanted_repeat(key) or is_unwanted_space(key) { key.prevent_default() }
}

fn shortcut_for(key: KeyboardEvent) -> Shortcut? {
  // When nothing has the focus, Stet follows a key with a copy of it, which isn't a second press.
  if key.repeat or not key.is_trusted { return none }

  // Shortcuts go by their letters and moving by a key's place, so in some layouts they clash.
  if move_for(key.code) is not none { return none }
  pressed = KeyEvent {
    key: key.key,
    code: key.code,
    shift: key.shift_key,
    ctrl: key.ctrl_key,
    alt: key.alt_key,
    meta: key.meta_key,
    in_text_field: key.target?.as<HTMLInputElement>()?.type == "text",
  }

  @listener.press(pressed, commands)
}

// Returns false if the shortcut does nothing on this screen.
fn run(shortcut: Shortcut) -> Bool {
  match (shortcut, session.phase) {
    (:mute, _) => sound.toggle()
    (:pause | :pause_or_carry_on, :playing) => session.pause()
    (:pause_or_carry_on, :paused) => pause.resume()
    (:start_again, :paused) if not pause.is_asking => session.start_again()
    else => return false
  }

  true
}

// The browser takes each repeat of a held key for a new press, of whichever button or dialog the
// first one has brought up.
fn is_unwanted_repeat(key: KeyboardEvent) -> Bool {
  key.repeat and key.key is "Escape" | "Enter" | " "
}

// Space kicks, so a button that starts again, pauses or mutes is marked as not taking it.
fn is_unwanted_space(key: KeyboardEvent) -> Bool {
  key.key == " " and key.target?.as<Element>()?.has_attribute("data-ignores-space") == true
}

pub fn press(key: KeyEvent) {
  if session.phase != :playing or key.ctrl or key.meta or key.alt { return }
  input.hold_key(key.code, move_for(key.code) else return, key.repeat)
  key.prevent_default()
}

// The end of a kick mustn't press whichever button has the focus.
pub fn release(key: KeyEvent) {
  if input.release_key(key.code) { key.prevent_default() }
}
