import ./climber { ticks_per_second }
import ./helpers { play }
import ./rose { Church }

test "every window that's tried can be finished without a crack" {
  set_time_limit(2m)
  church = each(Church.all)
  var job = Job(Wall(church, each(1..=30))), pilot = Pilot()
  for _ in 0..(church.panes * 8 * ticks_per_second) { _ = job.step(pilot.controls(job)) }
  expect job.is_done() and job.workshop.fitted_count() == church.panes and job.tally.cracks == 0
}

test "no play, however wild, leaves a window that can't be finished" (moves: List<(Controls, u8)>) {
  set_time_limit(2m)
  var job = half_done(Wall(:chapel, 4)), pilot = Pilot()
  for (controls, ticks) in moves { _ = play(edit job, controls, F64(ticks) / 120.0) }
  for _ in 0..(120 * ticks_per_second) {
    if job.is_done() { break }
    _ = job.step(pilot.controls(job))
  }

  expect job.is_done()
}
