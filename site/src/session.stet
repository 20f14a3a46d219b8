// The game that's on the page, and the loop that runs it.
import ./art/glazing
import ./art/motion { Motion }
import ./input
import ./rules/climber { tick }
import ./rules/job { Job }
import ./rules/wall { Wall }

pub var job = Job(Wall(:abbey, 3))
pub var panes = glazing.design(@job.wall)
pub var motion = Motion(@job)

// The rules move in ticks of one length, whatever the screen's rate.
task run {
  var last_frame = await Window.next_frame(), owed = 0.0
  loop {
    now = await Window.next_frame()

    // A hidden tab gets no frames, so a long gap counts as a short one.
    owed += min(now - last_frame, 100.0) / 1000.0
    last_frame = now
    while owed >= tick {
      owed -= tick
      step()
    }
  }
}

fn step() {
  event = @job.step(input.read())
  @motion.follow(@job, event)
}

// A key that's let go in another window is never reported.
task release_keys {
  loop {
    await Window.wait_for(["blur"])
    input.release_all()
  }
}
