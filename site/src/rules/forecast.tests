import ./helpers { play, workshop_after }
import ./job { Event, Tally }
import ./wall { Wall }

test "every forecast comes true" (moves: List<(Controls, u8)>) {
  var job = Job.resume(Wall(:chapel, 4), workshop_after(7, 13), Tally {}) else panic("13 panes")
  _ = play(edit job, Controls { pay_out: 1, kick: true }, 1.0)
  for (controls, ticks) in moves {
    _ = play(edit job, controls, F64(ticks) / 120.0)
    forecast = Forecast.of(job) else continue
    var event: Event? = none
    for _ in forecast.path { event = job.step(Controls {}) }
    expect job.climber.position == forecast.landing
    match forecast.outcome {
      :on_stone => expect event == :landed
      :in_gap => expect event == :slipped
      :cracking => expect event is some(:cracked(_))
    }
  }
}

test "from the moment that she lets go, the ring stays put and tells of each kind of landing" {
  (fitted, run, seconds, outcome, event) = each(
    (0, 0, 1.25, Outcome.on_stone, Event.landed),
    (0, 0, 1.0, Outcome.in_gap, Event.slipped),
    // She drops fast into an empty opening, with pane 0 in her hands.
    (0, 1, 1.25, Outcome.cracking, Event.cracked(0)),
    // She comes down on pane 0.
    (4, 0, 1.0, Outcome.cracking, Event.cracked(0)),
  )

  var job =
    Job.resume(Wall(:chapel, 1), workshop_after(fitted, 13), Tally {}) else panic("13 panes")
  _ = play(edit job, Controls { run, pay_out: 1, kick: true }, seconds)
  first = Forecast.of(job) else panic("she's in the air")
  for ticks, place in first.path {
    expect Forecast.of(job)
      == Forecast { path: first.path[ticks..], landing: first.landing, outcome }
    expect job.step(Controls {}) == (if ticks == first.path.size - 1 { some(event) } else { none })
    expect job.climber.position == place
  }
}

expect Forecast.of(Job(Wall(:chapel, 1))) is none
