// A job, and the recording that leads to it.
import ./climber { Controls }
import ./job { Event, Job }
import ./recording { Recording, longest }
import ./wall { Wall }

pub type Run { pub readonly job: Job, pub readonly recording: Recording? }
  // A recording is whole: played from the start of a new job, it gives this very job.
  claim if @recording is some(held) { identical(some(@job), job_after(@job.wall, held)) }
  claim if @recording is some(held) { held.size == @job.tally.ticks }

// The job that comes of holding these controls, one for each tick, from the start.
pub spec fn job_after(wall: Wall, held: [Controls]) -> Job? {
  last = held.last() else return started(wall)
  (try stepped(try job_after(wall, held[..held.size - 1]), last)).0
}

// These two are for the claims, which read a call that would panic as none.
fn started(wall: Wall) -> Job? { Job(wall) }

fn stepped(job: Job, controls: Controls) -> (Job, Event?)? {
  var next = job
  event = next.step(controls)
  (next, event)
}

pub fn Run.new(take wall: Wall) -> Run {
  claim result.recording is not none and identical(result.job, Job(old wall))

  Run { job: Job(wall), recording: [] }
}

pub fn Run.unrecorded(take job: Job) -> Run { Run { job, recording: none } }

// It's none if the window is finished before the recording's end.
pub fn Run.replay(wall: Wall, recording: Recording) -> Run? {
  claim if result is some(replayed) {
    identical(replayed.job.wall, wall) and replayed.recording == recording
  }

  claim if job_after(wall, recording) is some(end) and end.tally.ticks == recording.size {
    result is not none
  }

  var replayed = Run(wall)
  for played, controls in recording {
    invariant identical(some(replayed.job), job_after(wall, recording[..played]))
    invariant replayed.job.tally.ticks < played or replayed.recording == recording[..played]

    _ = replayed.step(controls)
  }

  if replayed.job.tally.ticks == recording.size { replayed } else { none }
}

// Goes on from a saved job. Its recording goes on too, if that leads to just this job.
pub fn Run.carry_on(take job: Job, recording: Recording?) -> Run {
  // Whatever the recording holds, it doesn't change the job.
  claim identical(result.job, old job) or result.job == old job

  // Given any run's own parts, it's that very run. Only a job with a NaN doesn't equal itself.
  claim every played: Run {
    if identical((played.job, played.recording), (old job, recording))
        and played.job == played.job {
      identical(result, played)
    }
  }

  if recording is some(held)
      and Run.replay(job.wall, held) is some(replayed)
      and replayed.job == job {
    return replayed
  }

  Run.unrecorded(job)
}

// Moves the job on by one tick.
pub fn Run.step(edit self, controls: Controls) -> Event? {
  // Being recorded changes nothing in the game.
  claim identical(some((@job, result)), stepped(old @job, controls))

  // The recording lasts for just ten minutes on the clock.
  claim (@recording is not none)
    == (old @recording is not none and @job.tally.ticks <= 10 * 60 * 120)

  if @job.is_done() { return none }
  if @recording?.size == longest { @recording = none }
  if edit @recording is some(held) { held.push(controls) }
  @job.step(controls)
}
