import ./climber { Controls, tick }
import ./job { Event, Job }
import ./workshop { Workshop }

// Holds the controls for a while, and returns what happened.
pub fn play(edit job: Job, controls: Controls, seconds: F64) -> List<Event> {
  var events = List<Event>()
  for _ in 0..(seconds / tick).round().to_int_clamped() {
    if job.step(controls) is some(event) { events.push(event) }
  }

  events
}

// A workshop that has had its first few panes fitted.
pub fn workshop_after(fitted: Int, panes: Size) -> Workshop {
  var workshop = Workshop(panes)
  for pane in 0..fitted {
    workshop.send_next()
    _ = workshop.fit(pane)
  }

  workshop
}
