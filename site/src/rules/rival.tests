import ./climber { Controls }
import ./helpers { clean_run }
import ./job { Place }
import ./pilot { Pilot }

fn clean_recording() -> Recording {
  clean_run(Wall(:chapel, 1)).recording else panic("it was recorded")
}

test "the clean run's rival stands at the same spot at 0:10, and is gone by 0:28" {
  var rival = Rival.of(Wall(:chapel, 1), clean_recording()) else panic("it finishes")
  rival.catch_up(1200, (_, _) => {})
  feet = rival.job.climber.position
  expect rival.job.climber.stance is :standing and not rival.is_gone()
  expect (feet.x.to_fixed(2), feet.y.to_fixed(2)) == ("-1.46", "0.77")
  rival.catch_up(28 * 120, (_, _) => {})
  expect rival.is_gone()
}

test "she repeats a run with a crack in it, tick for tick, and goes on its last" {
  set_time_limit(2m)
  var played = Run(Wall(:chapel, 1)), pilot = Pilot(), places = List<Place>()
  while not played.job.is_done() {
    clock = played.job.tally.ticks
    controls = if clock < 150 {
      Controls { run: 1, pay_out: 1, kick: true }
    } else if played.job.tally.cracks == 0 {
      Controls {}
    } else {
      pilot.controls(played.job)
    }

    _ = played.step(controls)
    places.push(played.job.place())
  }

  recording = played.recording else panic("it was recorded")
  var rival = Rival.of(Wall(:chapel, 1), recording) else panic("it finishes")
  for tick, place in places {
    expect not rival.is_gone()
    rival.catch_up(tick + 1, (_, _) => {})
    expect rival.job.place() == place
  }

  expect rival.is_gone() and played.job.tally.cracks == 1
}

test "a recording that stops short, runs on or is another window's makes no rival" {
  whole = clean_recording()
  expect Rival.of(Wall(:chapel, 1), whole[..whole.size - 1].list()) is none
  expect Rival.of(Wall(:chapel, 1), whole + [Controls {}]) is none
  expect Rival.of(Wall(:chapel, 2), whole) is none
}
