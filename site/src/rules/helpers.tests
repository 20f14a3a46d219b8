import ./climber { Controls, tick }
import ./job { Event, Job }
import ./pilot { Pilot }
import ./rose { Seed }
import ./run { Run }
import ./wall { Wall }
import ./workshop { Workshop }

// Holds the controls for a while, and returns what happened.
pub fn play(edit job: Job, controls: Controls, seconds: F64) -> List<Event> {
  var events = List<Event>()
  for _ in 0..(seconds / tick).round().to_int_clamped() {
    if job.step(controls) is some(event) { events.push(event) }
  }

  events
}

// A new job in which the player stands idle for some ticks, and then presses what the pilot would.
pub fn clean_run(wall: Wall, idle: Int = 0) -> Run {
  var played = Run(wall), pilot = Pilot()
  for _ in 0..idle { _ = played.step(Controls {}) }
  while not played.job.is_done() { _ = played.step(pilot.controls(played.job)) }
  played
}

// A workshop that has had its first few panes fitted.
pub fn workshop_after(fitted: Int, panes: Size) -> Workshop {
  var workshop = Workshop(panes)
  for pane in 0..fitted {
    workshop.send_next()
    _ = workshop.fit(pane)
  }

  workshop
}

// The windows whose designs are pinned. They have every plan of rings, and every shape of opening.
pub fn pinned_seeds() -> List<Seed> {
  var seeds: List<Seed> = [9999, 10_000, 65_536, 999_999]
  for seed in 1..=60 { seeds.push(seed) }
  seeds
}

// A hash of some numbers, in order and to three decimal places, so that the last bit of a sine
// doesn't count. The odd offset keeps round numbers clear of the boundaries.
pub fn fingerprint(numbers: [F64]) -> u32 {
  var hash: u32 = 2_166_136_261
  for number in numbers {
    hash = (hash ^ u32.wrap((number * 1000.0 + 0.4137).floor().to_int_clamped())) *% 16_777_619
  }

  hash
}
