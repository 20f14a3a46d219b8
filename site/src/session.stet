// The game that's on the page, and the loop that runs it.
import widgets/toasts
import ./art/effects { Effects }
import ./art/glazing
import ./art/motion { Motion }
import ./input
import ./rules/climber { tick }
import ./rules/forecast { Forecast }
import ./rules/job { Job }
import ./rules/wall { Wall }

// Time runs at this rate while she's about to crack something, to give the player a last chance.
const slow_motion = 0.4
const ticks_of_warning = 45

pub var job = Job(Wall(:abbey, 3))
pub var panes = glazing.design(@job.wall)
pub var motion = Motion(@job)
pub var effects = Effects()

pub live forecast = Forecast.of(@job)

// The rules move in ticks of one length, whatever the screen's rate.
task run {
  var last_frame = await Window.next_frame(), owed = 0.0
  loop {
    now = await Window.next_frame()

    // A hidden tab gets no frames, so a long gap counts as a short one.
    owed += min(now - last_frame, 100.0) / 1000.0 * pace()
    last_frame = now
    while owed >= tick {
      owed -= tick
      step()
    }
  }
}

fn pace() -> F64 {
  coming = @forecast else return 1.0
  if coming.outcome == :cracking and coming.path.size < ticks_of_warning {
    slow_motion
  } else {
    1.0
  }
}

fn step() {
  event = @job.step(input.read())
  @motion.follow(@job, event)
  @effects.follow(@job, @panes, event)
  if event is some(:cracked(pane)) {
    toasts.show(
      "Pane {pane + 1} cracked, and is back on the workshop list.",
      kind: :warning,
      duration: 3s,
    )
  }
}

// A key that's let go in another window is never reported.
task release_keys {
  loop {
    await Window.wait_for(["blur"])
    input.release_all()
  }
}
