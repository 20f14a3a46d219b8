// A recorded run, played again in a job of its own, which shares nothing with the player's.
import ./job { Event, Job }
import ./recording { Recording }
import ./run { Run, job_after }
import ./wall { Wall }

pub type Rival { pub readonly recording: Recording, pub readonly job: Job }
  // She's just where her run was at the time on her clock.
  claim @job.tally.ticks <= @recording.size
  claim identical(some(@job), job_after(@job.wall, @recording[..@job.tally.ticks]))
  claim job_after(@job.wall, @recording) is some(end) and end.is_done()

// It's none unless the recording finishes this window on its last tick.
pub fn Rival.of(take wall: Wall, take recording: Recording) -> Rival? {
  claim if result is some(rival) {
    rival.recording == old recording and identical(rival.job, Job(old wall))
  }

  if not (try Run.replay(wall, recording)).job.is_done() { return none }
  Rival { recording, job: Job(wall) }
}

pub fn Rival.is_gone(self) -> Bool { @job.is_done() }

// Brings her up to this time on the player's clock, and reports each tick on the way.
pub fn Rival.catch_up(edit self, clock: Int, report: fn(Job, Event?)) {
  claim identical(@recording, old @recording) and identical(@job.wall, old @job.wall)

  // Her clock is the player's, unless her run ended sooner.
  claim if old @job.tally.ticks <= clock {
    @job.tally.ticks == clock or (@job.tally.ticks < clock and @is_gone())
  }

  while @job.tally.ticks < min(clock, @recording.size) and not @is_gone() {
    invariant identical(some(@job), job_after(@job.wall, @recording[..@job.tally.ticks]))

    event = @job.step(@recording[@job.tally.ticks])
    report(@job, event)
  }
}
