import ./climber { ticks_per_second }
import ./rose { Church }

test "every window that's tried can be finished without a crack" {
  set_time_limit(2m)
  church = each(Church.all)
  var job = Job(Wall(church, each(1..=30))), pilot = Pilot()
  for _ in 0..(church.panes * 8 * ticks_per_second) { _ = job.step(pilot.controls(job)) }
  expect job.is_done() and job.workshop.fitted_count() == church.panes and job.tally.cracks == 0
}
