// A job's recording is saved with it, and goes on when it does.
import test_tabs
import ./helpers { fit_pane_below, hold, start_game }
import ./rules/climber { Controls }
import ./rules/helpers as rule_helpers { clean_run }
import ./rules/rose { Church, Seed }
import ./rules/run { Run }
import ./rules/wall { Wall }
import ./saves { carried_on, run_from, saved_text, with_place }

with test_tabs

test "the clean run is recorded whole, however often it's left and carried on" {
  set_time_limit(2m)
  whole = clean_run(Wall(:chapel, 1))
  var played = Run(Wall(:chapel, 1))
  for tick, controls in whole.recording else panic("it was recorded") {
    if tick % 60 == 0 { played = run_from(saved_text(played)) }
    _ = played.step(controls)
  }

  expect played == whole
}

test "however she was played, she carries on with the same job and recording" (
  church: Church,
  seed: Seed,
  moves: List<(Controls, u8)>,
) {
  set_time_limit(2m)
  var played = Run(Wall(church, seed))
  for (controls, ticks) in moves {
    for _ in 0..ticks { _ = played.step(controls) }
  }

  expect run_from(saved_text(played)) == played
}

// She has bounded down from the top, and is in the air.
fn recorded_leap() -> Run {
  var played = Run(Wall(:chapel, 1))
  for _ in 0..100 { _ = played.step(Controls { kick: true, pay_out: 1 }) }
  played
}

test "a recording that's missing or can't be read is dropped alone" {
  played = recorded_leap()
  damage = each(`"was":`, `"recording":7,"was":`, `"recording":"","was":`)
  text = saved_text(played).replace(`"recording":`, damage)
  expect run_from(text) == Run.unrecorded(played.job)
}

test "a run whose place is ignored or has been changed isn't recorded" {
  changes = each(`{"swing":41}`, `{"x":null}`, `{"x":0,"y":1.35}`)
  text = with_place(saved_text(recorded_leap()), changes)
  expect run_from(text) == Run.unrecorded(carried_on(text))
}

test "the page saves the recording with the job, and goes on with it after a reload" {
  set_time_limit(2m)
  tab = start_game()
  fit_pane_below(tab)
  hold(tab, ["up", "space"], 300ms)
  tab.reload()
  tab.click("Carry on Chapel, 1 of 13 fitted")
  tab.click("Carry on")
  hold(tab, ["right"], 1s)
  tab.press("p")
  played = run_from(tab.stored(:local, "panes") else panic("it was saved"))
  expect played.recording?.size == played.job.tally.ticks
  expect played.recording?.last() == Controls { run: 1 }
}
