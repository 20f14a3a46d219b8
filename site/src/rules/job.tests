import ./climber { Flight }
import ./helpers { play, workshop_after }

// This window is a wheel of twelve petals, around pane 12.
fn wheel(fitted: Int) -> Job {
  Job.resume(Wall(:chapel, 1), workshop_after(fitted, 13), Tally {}) else panic("it has 13 panes")
}

// Stands her on the rim of the window, this far beyond the tip of a petal.
fn stand_beyond(edit job: Job, pane: Int, gap: F64) {
  center = job.wall.rose.openings[pane].center
  tip = job.wall.rose.openings[pane].outline[0]
  position = tip + center * (gap / center.length())
  job.climber = Climber { position, anchor: job.climber.anchor }
}

// Puts her in the air, one tick from the middle of an opening.
fn drop_into(edit job: Job, opening: Int, swing: F64) {
  position = job.wall.rose.openings[opening].center
  stance = climber.Stance.flying(Flight { out: 0.001, speed: -2.0 })
  job.climber = Climber { position, anchor: job.climber.anchor, stance, swing }
}

test "a pane goes in after she has been still beside its opening, and then the next one comes" {
  var job = wheel(0)
  stand_beyond(edit job, 0, 0.5)
  expect play(edit job, Controls {}, 0.55) == []
  expect play(edit job, Controls {}, 0.1) == [:fitted(0)]
  expect play(edit job, Controls {}, 0.7) == [:handed(1)]
  expect job.climber.anchor == job.wall.rig.serving[1]
}

test "the crew gets the next pane ready while she's in the air, and hands it over as she lands" {
  var job = wheel(0)
  stand_beyond(edit job, 0, 0.5)
  expect play(edit job, Controls {}, 0.6) == [:fitted(0)]
  expect play(edit job, Controls { kick: true }, 1.7) == [:kicked]
  expect play(edit job, Controls {}, 0.1) == [:landed, :handed(1)]
}

test "a pane that cracks in her hands comes back, even if it was the last" {
  var job = wheel(12)
  drop_into(edit job, 12, 4.1)
  expect job.step(Controls {}) == :cracked(12) and not job.is_done()
  stand_beyond(edit job, 0, 0.5)
  expect play(edit job, Controls {}, 0.7) == [:handed(12)]
}

test "a pane doesn't go in from too far off, or into a twin of its opening" {
  var job = wheel(0)
  stand_beyond(edit job, 0, 0.65)
  expect play(edit job, Controls {}, 2.0) == []
  stand_beyond(edit job, each(1..12), 0.3)
  expect play(edit job, Controls {}, 2.0) == []
}

// This goes by how far her feet really move, and not by what `speed` says.
test "nearly still is 0.35 m/s, whether she's running, reeling or both" {
  (speed, is_still) = each((0.34, true), (0.36, false))
  heading = vector.toward(F64(each(0..8)) * 45.0.to_radians())
  var job = wheel(0)
  stand_beyond(edit job, 0, 0.3)
  expect play(edit job, Controls {}, 71.0 / 120.0) == []

  // In one tick, her boots take 16/120 m/s off each part of her speed.
  before_braking = [heading.x, heading.y].map(part => part * speed + part.round() * 16.0 / 120.0)
  job.climber = Climber { ..job.climber, swing: before_braking[0], reel: before_braking[1] }
  from = job.climber.position
  expect (job.step(Controls {}) == :fitted(0)) == is_still
  expect (from.distance_to(job.climber.position) * 120.0).is_near(speed, 0.001)
}

test "moving starts the fitting over" {
  var job = wheel(0)
  stand_beyond(edit job, 0, 0.3)
  _ = play(edit job, Controls {}, 0.5)
  _ = play(edit job, Controls { pay_out: 1 }, 0.05)
  expect job.is_beside(0) and play(edit job, Controls {}, 0.5) == []
  expect play(edit job, Controls {}, 0.2) == [:fitted(0)]
}

test "landing on a fitted pane cracks that one, and not the one in her hands" {
  var job = wheel(3)
  drop_into(edit job, 1, each(0.0, 6.0))
  expect job.step(Controls {}) == :cracked(1)
  expect job.workshop.in_hand == 3 and job.workshop.list.last() == 1 and job.tally.cracks == 1
  expect job.step(Controls {}) is none
}

test "dropping into an empty opening cracks the pane in her hands only if she's going fast" {
  var job = wheel(3)
  drop_into(edit job, 12, 3.9)
  expect job.step(Controls {}) == :slipped
  drop_into(edit job, 12, 4.1)
  expect job.step(Controls {}) == :cracked(3)
  expect job.workshop.in_hand is none and job.workshop.fitted_count() == 3
}

test "walking never cracks anything" (moves: List<(climber.Way, climber.Way, u8)>) {
  var job = wheel(12)
  for (run, pay_out, ticks) in moves {
    _ = play(edit job, Controls { run, pay_out }, F64(ticks) / 60.0)
  }

  expect job.tally.cracks == 0 and job.climber.stance == :standing
}

test "a workshop from another size of window is refused" {
  expect Job.resume(Wall(:abbey, 1), Workshop(13), Tally {}) is none
}

test "the tally counts each kick once, and every tick" {
  var job = wheel(0)
  for _ in 0..2 {
    expect play(edit job, Controls { kick: true }, 0.25) == [:kicked]
    expect play(edit job, Controls {}, 1.0) == [:landed]
  }

  expect job.tally == Tally { ticks: 300, kicks: 2, cracks: 0 }
}
