// A job, and the recording that leads to it.
import ./climber { Controls }
import ./job { Event, Job }
import ./recording { Recording, longest }
import ./wall { Wall }

pub type Run { pub readonly job: Job, pub readonly recording: Recording? }
  // A recording is whole: played from the start of a new job, it gives this very job.
  claim if @recording is some(held) { identical(@job, job_after(@job.wall, held)) }

// The job that comes of holding these controls, one for each tick, from the start.
pub spec fn job_after(wall: Wall, held: [Controls]) -> Job {
  last = held.last() else return Job(wall)
  var job = job_after(wall, held[..held.size - 1])
  _ = job.step(last)
  job
}

pub fn Run.new(take wall: Wall) -> Run { Run { job: Job(wall), recording: [] } }
pub fn Run.unrecorded(take job: Job) -> Run { Run { job, recording: none } }

// It's none if the window is finished before the recording's end.
pub fn Run.replay(take wall: Wall, recording: Recording) -> Run? {
  var replayed = Run(wall)
  for controls in recording {
    if replayed.job.is_done() { return none }
    _ = replayed.step(controls)
  }

  replayed
}

// Goes on from a saved job. Its recording goes on too, if that leads to just this job.
pub fn Run.carry_on(take job: Job, recording: Recording?) -> Run {
  if recording is some(held)
      and Run.replay(job.wall, held) is some(replayed)
      and replayed.job == job {
    return replayed
  }

  Run.unrecorded(job)
}

// Moves the job on by one tick.
pub fn Run.step(edit self, controls: Controls) -> Event? {
  if @job.is_done() { return none }
  if @recording?.size == longest { @recording = none }
  if edit @recording is some(held) { held.push(controls) }
  @job.step(controls)
}
