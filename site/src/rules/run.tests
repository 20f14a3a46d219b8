import ./helpers { clean_run }
import ./rose { Church, Seed }
import ./seal { Seal }

test "standing idle before the clean run adds only that time, which decides its seal" {
  (idle, seconds, seal) = each(
    (0, 27, Seal.gold),
    (13, 40, Seal.gold),
    (14, 41, Seal.silver),
    (43, 70, Seal.silver),
    (44, 71, Seal.bronze),
  )

  tally = clean_run(Wall(:chapel, 1), idle: 120 * idle).job.tally
  expect tally.ticks / 120 == seconds and tally.kicks == 10 and tally.cracks == 0
  expect Seal.of(:chapel, tally) == seal
}

test "any play is repeated exactly by its recording" (
  church: Church,
  seed: Seed,
  moves: List<(Controls, u8)>,
) {
  set_time_limit(2m)
  var played = Run(Wall(church, seed)), job = Job(Wall(church, seed))
  for (controls, ticks) in moves {
    for _ in 0..ticks { expect played.step(controls) == job.step(controls) }
  }

  expect played.job == job and played.recording?.size == job.tally.ticks
  expect Run.carry_on(job, played.recording) == played
}

test "a run of ten minutes is recorded, and one that's a tick longer isn't" {
  set_time_limit(2m)
  wall = Wall(:chapel, 1)
  spare = 72_000 - clean_run(wall).job.tally.ticks
  var just_in = clean_run(wall, idle: spare)

  // The page goes on ticking while the window is admired.
  _ = just_in.step(Controls {})
  expect just_in.recording?.size == 72_000
  expect clean_run(wall, idle: spare + 1).recording is none
}

test "a recording that leads anywhere else is dropped, and the job goes on without it" {
  wall = Wall(:chapel, 1)
  whole = clean_run(wall).recording else panic("it was recorded")
  job = Run.replay(wall, whole[..720].list())?.job else panic("it's part of a run")
  other =
    each(whole[..719].list(), whole[..721].list(), List.filled(720, Controls {}), whole + whole)
  expect Run.carry_on(job, other) == Run.unrecorded(job)
}
