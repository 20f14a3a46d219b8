fn chapel() -> Wall { Wall(:chapel, 1) }

// She stands on the bare wall, with an anchor at (x, -6.5).
fn standing_at(position: Vector, anchor_x: Int) -> Climber {
  Climber { position, anchor: Anchor { x: anchor_x, y: -650 } }
}

fn hold(edit climber: Climber, wall: Wall, controls: Controls, seconds: F64) {
  for _ in 0..(seconds / tick).round().to_int_clamped() { climber.step(wall, controls) }
}

// Kicks, and returns the number of seconds until she's back at the wall.
fn bound(edit climber: Climber, wall: Wall, stretch: F64) -> F64 {
  hold(edit climber, wall, Controls { kick: true }, stretch)
  var seconds = stretch
  while climber.stance is :flying(_) {
    climber.step(wall, Controls {})
    seconds += tick
  }

  seconds
}

test "she stays braced where she is until she's told to move" {
  var climber = standing_at(Vector { x: -5.0, y: -3.0 }, 200)
  hold(edit climber, chapel(), Controls {}, 2.0)
  expect climber.position == Vector { x: -5.0, y: -3.0 }
}

test "paying out lets her down the rope, and hauling brings her back up" {
  var climber = standing_at(Vector { x: -5.0, y: -3.0 }, -500)
  hold(edit climber, chapel(), Controls { pay_out: 1 }, 1.0)
  expect climber.position.x.is_near(-5.0, 1e-9) and climber.position.y.is_near(0.05, 0.03)
  hold(edit climber, chapel(), Controls { pay_out: -1 }, 1.0)
  expect climber.position.y < -1.5
}

test "running follows the rope's arc, as far as the edge of its swing" {
  var climber = standing_at(Vector { x: -5.0, y: -4.0 }, -500)
  hold(edit climber, chapel(), Controls { run: 1 }, 3.0)
  expect climber.rope().length().is_near(2.5, 1e-6)

  // The swing ends 1.5 across on this much rope, and she needs a few steps to stop.
  expect 1.5 < climber.rope().x < 1.9 and climber.speed() == 0.0
}

test "on a rope that's nearly level, running toward the anchor still takes her sideways" {
  var climber = standing_at(Vector { x: 5.0, y: -4.5 }, -300)
  hold(edit climber, chapel(), Controls { run: -1 }, 0.4)
  moved = climber.position - Vector { x: 5.0, y: -4.5 }
  expect moved.x < -0.7 and 0.0 < moved.y < -moved.x
}

test "holding a kick makes it longer, and a held kick doesn't repeat" {
  wall = chapel()
  var climber = standing_at(Vector { x: -5.0, y: 0.0 }, -500)
  expect bound(edit climber, wall, tick).is_near(0.77, 0.02)
  expect bound(edit climber, wall, 1.2).is_near(1.73, 0.02)
  hold(edit climber, wall, Controls { kick: true }, 1.8)
  expect climber.stance == :standing
  hold(edit climber, wall, Controls { kick: true }, 0.2)
  expect climber.stance == :standing
}

test "a kick from one side swings her across, on the same length of rope" {
  var climber = standing_at(Vector { x: -5.0, y: -1.0 }, 0)
  length = climber.rope().length()
  hold(edit climber, chapel(), Controls { kick: true }, 1.6)

  // With no drag, she'd pass under the anchor after about this long.
  expect -1.0 < climber.position.x < 0.0 and climber.rope().length().is_near(length, 1e-6)
}

test "over the middle of an opening she hangs, can't kick, and hauls herself out" {
  wall = chapel()
  var climber = standing_at(Vector {}, 0)
  _ = bound(edit climber, wall, tick)
  hold(edit climber, wall, Controls { kick: true }, 0.5)
  expect climber.stance == :hanging(12)
  hold(edit climber, wall, Controls { pay_out: -1 }, 0.6)
  expect climber.stance == :standing and wall.rose.is_stone(climber.position)
}

test "she stretches for stone as she lands, but not once she's hanging" {
  wall = chapel()

  // This is 0.1 m inside the edge of the middle opening.
  corner = wall.rose.openings[12].outline[0]
  place = corner * (1.0 - 0.1 / corner.length())
  var climber = standing_at(place, 0)
  climber.stance = :flying(Flight { out: 0.001, speed: -2.0 })
  climber.step(wall, Controls {})
  expect climber.stance == :standing and 0.1 < climber.position.distance_to(place) < 0.281

  climber = Climber { ..standing_at(place, 0), stance: :hanging(12) }
  climber.step(wall, Controls {})
  expect climber.stance == :hanging(12)
}

test "she steers in the air" {
  wall = chapel()
  run: Way = each(-1, 0, 1)
  var climber = standing_at(Vector {}, 0)
  hold(edit climber, wall, Controls { kick: true }, tick)
  hold(edit climber, wall, Controls { run }, 0.5)

  // Half a second's push of 5 m/s² would take her 0.625 m, but for drag and gravity.
  expect climber.stance is :flying(_) and climber.position.x.is_near(0.6 * F64(run), 0.02)
}

test "whatever is pressed, she stays on the wall at a sane speed" (moves: List<(Controls, u8)>) {
  wall = chapel()
  var climber = standing_at(Vector { x: 5.0, y: -4.5 }, -200)
  for (controls, ticks) in moves {
    for _ in 0..ticks {
      climber.step(wall, controls)
      expect wall.confine(climber.position) == climber.position and climber.speed() < 15.0
    }
  }
}
