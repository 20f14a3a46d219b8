// What the player is holding down.
import ./rules/climber { Controls, Way }

type Button = left | right | up | down | kick

// These are places on the keyboard, so W, A, S and D are a cross in any layout.
table button_for(code: Str) -> Button? {
  "ArrowLeft" or "KeyA"  => :left
  "ArrowRight" or "KeyD" => :right
  "ArrowUp" or "KeyW"    => :up
  "ArrowDown" or "KeyS"  => :down
  "Space"                => :kick
  else                   => none
}

var held_keys: List<Text> = []

// A tap can begin and end between two frames, and should still be a kick.
var has_fresh_kick = false

// Returns false if this isn't one of the game's keys.
pub fn press(key: KeyEvent) -> Bool {
  if key.ctrl or key.meta or key.alt { return false }
  button = button_for(key.code) else return false
  if not @held_keys.has(key.code) { @held_keys.push(key.code) }
  if button == :kick and not key.repeat { @has_fresh_kick = true }
  true
}

// Returns false if the game wasn't holding this key.
pub fn release(key: KeyEvent) -> Bool {
  position = @held_keys.find(key.code) else return false
  _ = @held_keys.remove(position)
  true
}

pub fn release_all() {
  @held_keys = []
  @has_fresh_kick = false
}

// The controls for one tick.
pub fn read() -> Controls {
  kick = @has_fresh_kick or is_held(:kick)
  @has_fresh_kick = false
  Controls { run: way(:left, :right), pay_out: way(:up, :down), kick }
}

fn is_held(button: Button) -> Bool { @held_keys.any(code => button_for(code) == button) }

fn way(backward: Button, forward: Button) -> Way {
  (if is_held(forward) { 1 } else { 0 }) - (if is_held(backward) { 1 } else { 0 })
}
