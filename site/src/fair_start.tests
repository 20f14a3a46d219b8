// A new job begins with the first lesson, and out of reach of its first opening.
import ./rules/climber { Controls }
import ./rules/helpers { play }
import ./rules/job { Job }
import ./rules/rose { Church, Seed }
import ./rules/vector { Vector }
import ./rules/wall { Wall }
import ./words { advice }

fn expect_a_fair_start(church: Church, seed: Seed) {
  var job = Job(Wall(church, seed))
  (feet, rope) = (job.climber.position, job.climber.rope())
  expect advice(job) == "Kick off and pay out rope, to bound down to opening 1."
  expect job.wall.rose.openings.all(opening => opening.outline.all(corner => corner.y > feet.y))
  expect job.wall.confine(feet) == feet and rope.x.abs() <= 0.75 * rope.y
  expect play(edit job, Controls {}, 1.0) == [] and job.climber.position == feet
}

test "any window starts with the first lesson, and nothing happens until she's moved" (
  church: Church,
  seed: Seed,
) {
  set_time_limit(2m)
  expect_a_fair_start(church, seed)
}

// Few windows have opening 1 at the very top, so random ones might not include any.
test "each of the first 400 windows of each size has a fair start" {
  set_time_limit(2m)
  church = each(Church.all)
  for seed in 1..=400 { expect_a_fair_start(church, seed) }
}

test "she starts under her anchor, unless opening 1 can be reached from there" {
  set_time_limit(2m)
  church = each(Church.all)
  for seed in 1..=400 {
    job = Job(Wall(church, seed))
    under_anchor = job.wall.rig.serving[0].position() + Vector { y: 2.0 }
    expect (job.climber.position == under_anchor)
      == (job.wall.rose.openings[0].distance_to(under_anchor) > 0.6)
  }
}

expect Job(Wall(:chapel, 1)).climber.position == Vector { x: -2.59, y: -4.92 }
