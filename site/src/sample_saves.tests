// Saves for a test to give the page, and the way to read what the page has saved.
import json
import test_tabs { BrowserTab }
import ./rules/climber { Controls, ticks_per_second }
import ./rules/helpers { clean_run }
import ./rules/rose { Church, Seed }
import ./rules/run { Run }
import ./rules/wall { Wall }
import ./saves { Unfinished }

// A save of a chapel, in which the listed panes are waiting and the others are fitted. It's in the
// oldest format, with no place and no recording, and is spelled out so that it can't follow a
// change to the code.
pub fn save_of(
  waiting: [Int],
  seed: Seed = 1,
  ticks: Int = 60 * ticks_per_second,
  cracks: Int = 2,
  bests: Str = "",
) -> Text {
  fitted = List.filled_by(13, pane => "{not waiting.has(pane)}").join(",")
  list = waiting.map(pane => "{pane}").join(",")
  `{"unfinished":{"church":"chapel","seed":`
    + "{seed}"
    + `,"workshop":{"list":[`
    + list
    + `],"in_hand":null,"fitted":[`
    + fitted
    + `]},"tally":{"ticks":`
    + "{ticks}"
    + `,"kicks":20,"cracks":`
    + "{cracks}"
    + `}},"bests":[`
    + bests
    + `]}`
}

pub const oldest_save = `{"unfinished":{"church":"chapel","seed":1,"workshop":{"list":[4,7],`
  + `"in_hand":null,"fitted":[true,true,true,true,false,true,true,false,true,true,true,true,true]},`
  + `"tally":{"ticks":7200,"kicks":20,"cracks":2}},"bests":[]}`

expect save_of([4, 7]) == oldest_save

pub fn save_of_run(played: Run, bests: Str = "") -> Text {
  `{"unfinished":` + json.encode(Unfinished.of(played)) + `,"bests":[` + bests + `]}`
}

// A save from a few ticks before the end of the clean run, which began with `idle` seconds.
pub fn save_near_end(church: Church, seed: Seed, idle: Int = 0) -> Text {
  wall = Wall(church, seed)
  whole = clean_run(wall).recording else panic("it was recorded")
  var played = Run(wall)
  for _ in 0..idle * ticks_per_second { _ = played.step(Controls {}) }
  for controls in whole[..whole.size - 6] { _ = played.step(controls) }
  save_of_run(played)
}

pub fn job_in(save: Str) -> Unfinished {
  json.parse(save).at("unfinished").decode<Unfinished>() catch _ { panic("it has a job") }
}

pub fn saved_job(tab: BrowserTab) -> Unfinished {
  job_in(tab.stored(:local, "panes") else panic("it was saved"))
}
