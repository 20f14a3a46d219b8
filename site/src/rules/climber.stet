// How she moves on the rope. She knows stone from openings, but nothing here knows about glass.
import json { Json }
import ./rig { Anchor, Spot, swing_slope }
import ./vector { Vector }
import ./wall { Wall }

pub const ticks_per_second = 120
pub const tick = 1.0 / F64(ticks_per_second)

// These are in meters and seconds. Gravity is a little gentle, to give the player time to aim.
const gravity = 7.5
const running_speed = 3.4
const tracery_speed = 1.25
const grip = 16.0
const leap_speed = 3.2
const rope_speed = 3.4
const push_in_air = 5.0
const kick_speed = 2.5

// The rope pulls her back to the wall, but less while she stretches out a kick.
const pull_to_wall = 6.5
const pull_while_stretched = 2.3

// No play reaches these. The longest kick takes her 1.35 m out, and brings her back at 4.2 m/s.
const farthest_out = 1.5
const fastest_return = 4.5
const top_speed = 40.0

pub type Way = Int where -1 <= it <= 1

// What the player is holding. `run` is positive to the right, and `pay_out` is positive downward.
pub data Controls { run: Way = 0, pay_out: Way = 0, kick: Bool = false }

// `out` is how far she is from the wall, and `speed` is how fast that's growing.
pub data Flight { out: F64, speed: F64 }
pub Flight is Json

// When she hangs in an opening, her feet touch nothing.
pub type Stance = standing | flying(Flight) | hanging(opening: Int)
pub Stance is Json

pub data Climber {
  // This is where her feet are.
  position: Vector,
  anchor: Anchor,
  stance: Stance = :standing,
  // Her speed across the rope, toward the right, and along it, away from the anchor.
  swing: F64 = 0.0,
  reel: F64 = 0.0,
  // Each kick takes a fresh press.
  was_kick_held: Bool = false,
}

pub fn Climber.rope(self) -> Vector { @position - @anchor.position() }
pub fn Climber.speed(self) -> F64 { @swing.hypot(@reel) }

pub fn Climber.out(self) -> F64 {
  if @stance is :flying(flight) { flight.out } else { 0.0 }
}

// Whether her stance agrees with what's under her feet.
pub fn Climber.is_sound(self, wall: Wall) -> Bool {
  match @stance {
    :standing => wall.rose.is_stone(@position)
    :flying(_) => true
    :hanging(opening) =>
      opening == wall.rose.nearest_opening(@position) and not wall.rose.is_stone(@position)
  }
}

// Whether she's on the wall, and no faster or farther from it than play could take her.
pub fn Climber.is_in_bounds(self, wall: Wall) -> Bool {
  if @stance is :flying(flight)
      and not (0.0 <= flight.out <= farthest_out
        and -fastest_return <= flight.speed <= kick_speed) {
    return false
  }

  wall.confine(@position) == @position and @speed() <= top_speed
}

// Moves her on by one tick.
pub fn Climber.step(edit self, wall: Wall, controls: Controls) {
  claim if (old self).is_sound(wall) { @is_sound(wall) }
  claim @anchor == old @anchor
  claim if old @stance is :standing {
    if controls.kick and not old @was_kick_held {
      @stance is :flying(_)
    } else {
      @stance is :standing
    }
  }

  match @stance {
    :standing if controls.kick and not @was_kick_held => @kick_off(controls)
    :standing => @walk(wall, controls)
    :flying(flight) => @fly(wall, controls, flight)
    :hanging(_) => {
      @swing_freely(wall, controls, 0.9)
      @settle(wall, if wall.rose.is_stone(@position) { @position } else { none })
    }
  }

  @was_kick_held = controls.kick
}

fn Climber.kick_off(edit self, controls: Controls) {
  way = @effort(controls).swing
  if controls.run != 0 and way != 0.0 { @swing = way * max(leap_speed, @swing * way + 0.8) }
  @stance = :flying(Flight { out: 0.0, speed: kick_speed })
}

fn Climber.fly(edit self, wall: Wall, controls: Controls, flight: Flight) {
  @swing_freely(wall, controls, 0.22)
  pull = if controls.kick and flight.speed > 0.0 { pull_while_stretched } else { pull_to_wall }
  speed = flight.speed - pull * tick
  out = flight.out + speed * tick
  if out > 0.0 {
    @stance = :flying(Flight { out, speed })
  } else {
    @settle(wall, wall.foothold(@position))
  }
}

// She's at the wall, and either has a foothold or is left hanging.
fn Climber.settle(edit self, wall: Wall, foothold: Vector?) {
  if foothold is some(place) {
    @position = place
    @stance = :standing

    // Her knees take most of her speed.
    @swing *= 0.3
    @reel *= 0.3
  } else {
    @stance = :hanging(wall.rose.nearest_opening(@position))
  }
}

fn Climber.swing_freely(edit self, wall: Wall, controls: Controls, drag: F64) {
  toward_plumb = -gravity * @rope().x / @rope().length()
  effort = @effort(controls)
  @swing += (toward_plumb + push_in_air * effort.swing - drag * @swing) * tick
  @reel = approach(@reel, rope_speed * effort.reel)
  next = @next_position()
  @position = wall.confine(next)
  if @position.x != next.x { @swing = 0.0 }
  if @position.y != next.y { @reel = 0.0 }
}

// She never steps off the stone. Where an edge is in her way, she follows it if she can.
fn Climber.walk(edit self, wall: Wall, controls: Controls) {
  claim identical(@stance, old @stance)
  claim if wall.rose.is_stone(old @position) { wall.rose.is_stone(@position) }

  pace = if @position.length() < wall.rose.radius { tracery_speed } else { running_speed }
  effort = @effort(controls)
  @swing = approach(@swing, pace * effort.swing)
  @reel = approach(@reel, pace * effort.reel)
  if @swing == 0.0 and @reel == 0.0 { return }

  stride = @next_position() - @position
  for turn in [0.0, 0.4, -0.4, 0.8, -0.8, 1.2, -1.2] {
    place = @position + stride.rotated(turn) * turn.cos()
    if wall.confine(place) == place and wall.rose.is_stone(place) {
      @position = place
      return
    }
  }

  @swing = 0.0
  @reel = 0.0
}

data Effort { swing: F64, reel: F64 }

// Within the rope's swing, running is across the rope and paying out is along it. She can't run
// beyond the swing, though momentum or a new anchor can leave her there. The rope is then so
// slanted that "left" would mean "down", so the controls stay as they were at the swing's edge.
fn Climber.effort(self, controls: Controls) -> Effort {
  (run, pay_out) = (F64(controls.run), F64(controls.pay_out))
  if @anchor.reaches(Spot.of(@position)) { return Effort { swing: run, reel: pay_out } }
  slant = @rope().x.atan2(@rope().y)
  beyond = slant - slant.clamp(-swing_slope.atan(), swing_slope.atan())
  turned = Vector { x: if run * slant > 0.0 { 0.0 } else { run }, y: pay_out }.rotated(beyond)
  Effort { swing: turned.x, reel: turned.y }
}

// Swinging takes her round the anchor, and only reeling changes the length of the rope.
fn Climber.next_position(self) -> Vector {
  length = @rope().length()
  @anchor.position() + @rope().rotated(-@swing * tick / length) * (1.0 + @reel * tick / length)
}

fn approach(speed: F64, wanted: F64) -> F64 {
  wanted.clamp(speed - grip * tick, speed + grip * tick)
}
