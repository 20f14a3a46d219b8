import ./helpers { play, workshop_after }
import ./job { Event, Tally }
import ./wall { Wall }

test "every forecast comes true" (moves: List<(Controls, u8)>) {
  var job = Job.resume(Wall(:chapel, 4), workshop_after(7, 13), Tally {}) else panic("13 panes")
  _ = play(edit job, Controls { pay_out: 1, kick: true }, 1.0)
  for (controls, ticks) in moves {
    _ = play(edit job, controls, F64(ticks) / 120.0)
    forecast = Forecast.of(job) else continue
    var event: Event? = none
    for _ in forecast.path { event = job.step(Controls {}) }
    expect job.climber.position == forecast.landing
    match forecast.outcome {
      :on_stone => expect event == :landed
      :in_gap => expect event == :slipped
      :cracking => expect event is some(:cracked(_))
    }
  }
}

expect Forecast.of(Job(Wall(:chapel, 1))) is none
