// What the player is holding down, on the keyboard or on a touch screen.
import ./rules/climber { Controls, Way }

type Button = left | right | up | down | kick

// These are places on the keyboard, so W, A, S and D are a cross in any layout.
table button_for(code: Str) -> Button? {
  "ArrowLeft" or "KeyA"  => :left
  "ArrowRight" or "KeyD" => :right
  "ArrowUp" or "KeyW"    => :up
  "ArrowDown" or "KeyS"  => :down
  "Space"                => :kick
  else                   => none
}

// The share of the stick's width, around its middle, in which it does nothing.
const dead_zone = 0.24

pub data Stick { finger: Int? = none, run: Way = 0, pay_out: Way = 0 }

var held_keys: List<Text> = []
pub var stick = Stick {}
var is_kick_touched = false

// A tap can begin and end between two frames, and should still be a kick.
var has_fresh_kick = false

pub fn moves_her(code: Str) -> Bool { button_for(code) is not none }

// Space moves her, so this keeps it from pressing a button that starts again, pauses or mutes.
pub fn ignore_space(key: KeyEvent) {
  if key.key == " " { key.prevent_default() }
}

// Returns false if this isn't one of the game's keys.
pub fn press(key: KeyEvent) -> Bool {
  if key.ctrl or key.meta or key.alt { return false }
  button = button_for(key.code) else return false
  if not @held_keys.has(key.code) { @held_keys.push(key.code) }
  if button == :kick and not key.repeat { @has_fresh_kick = true }
  true
}

// Returns false if the game wasn't holding this key.
pub fn release(key: KeyEvent) -> Bool {
  position = @held_keys.find(key.code) else return false
  _ = @held_keys.remove(position)
  true
}

pub fn push_stick(touch: PointerEvent) {
  @stick.finger = touch.id
  move_stick(touch)
}

pub fn move_stick(touch: PointerEvent) {
  if @stick.finger != touch.id { return }
  (across, down) = (touch.x / touch.width - 0.5, touch.y / touch.height - 0.5)
  @stick.run = tilt(across, down)
  @stick.pay_out = tilt(down, across)
}

// The stick has eight directions, so a small slant off one of them is ignored.
fn tilt(along: F64, beside: F64) -> Way {
  if along.abs() < max(dead_zone / 2.0, 0.45 * beside.abs()) { return 0 }
  if along < 0.0 { -1 } else { 1 }
}

pub fn release_stick(touch: PointerEvent) {
  if @stick.finger == touch.id { @stick = Stick {} }
}

pub fn touch_kick() {
  @is_kick_touched = true
  @has_fresh_kick = true
}

pub fn release_kick() { @is_kick_touched = false }

pub fn release_all() {
  @stick = Stick {}
  @is_kick_touched = false
  @held_keys = []
  @has_fresh_kick = false
}

// The controls for one tick.
pub fn read() -> Controls {
  kick = @has_fresh_kick or @is_kick_touched or is_held(:kick)
  @has_fresh_kick = false
  if @stick.finger is not none {
    return Controls { run: @stick.run, pay_out: @stick.pay_out, kick }
  }

  Controls { run: way(:left, :right), pay_out: way(:up, :down), kick }
}

fn is_held(button: Button) -> Bool { @held_keys.any(code => button_for(code) == button) }

fn way(backward: Button, forward: Button) -> Way {
  (if is_held(forward) { 1 } else { 0 }) - (if is_held(backward) { 1 } else { 0 })
}
