import json
import test_tabs { BrowserTab, becomes_true, css, open_blank_tab, open_tab, wait }
import ./rules/climber { Controls }
import ./rules/helpers as rule_helpers { clean_run }
import ./rules/rose { Church, Seed }
import ./rules/run { Run }
import ./rules/wall { Wall }
import ./saves { Unfinished }

// This window is a wheel of twelve petals. Opening 1 is at ten o'clock, just below where she
// starts.
pub const wheel = "/?church=chapel&window=1"

pub fn start_game() -> BrowserTab {
  tab = open_tab(wheel)
  tab.set_frame_rate(20)
  tab.click("Take the rope")
  wait(100ms)
  tab
}

pub fn start_on_phone(width: Int, height: Int) -> BrowserTab {
  tab = open_blank_tab()
  tab.add_touch_screen()
  tab.resize(width, height)
  tab.visit(wheel)
  tab.set_frame_rate(20)
  tab.tap("Take the rope")
  wait(100ms)
  tab
}

pub fn hold(tab: BrowserTab, keys: [Str], time: Duration) {
  for key in keys { tab.key_down(key) }
  wait(time)
  for key in keys { tab.key_up(key) }
}

pub fn advice(tab: BrowserTab) -> Text { tab.texts(css(".advice")).join("") }
pub fn tally(tab: BrowserTab) -> List<Text> { tab.texts(css(".tally dd")) }
pub fn in_hand(tab: BrowserTab) -> Text { tab.texts(css(".in-hand .pane")).join("") }
pub fn workshop_list(tab: BrowserTab) -> Text { tab.texts(css("li.pane")).join(" ") }

// Walks down the wall until she's beside the opening.
pub fn walk_down_to_opening(tab: BrowserTab) {
  tab.key_down("down")
  expect becomes_true(6s, () => advice(tab) == "Hold still, and she'll fit it.")
  wait(200ms)
  tab.key_up("down")
}

// Fits the pane in her hands, and waits for the next.
pub fn fit_pane_below(tab: BrowserTab) {
  walk_down_to_opening(tab)
  wait(1600ms)
}

// From her starting place, she drops too fast into an empty opening.
pub fn crack_first_pane(tab: BrowserTab) {
  hold(tab, ["right", "down", "space"], 1250ms)
  expect becomes_true(3s, () => tally(tab)[1] == "1")
}

// The text of a save of the wheel, in which the listed panes are waiting and the others are fitted.
pub fn save_of(waiting: [Int], bests: Str = "") -> Text {
  fitted = List.filled_by(13, pane => "{not waiting.has(pane)}").join(",")
  list = waiting.map(pane => "{pane}").join(",")
  `{"unfinished":{"church":"chapel","seed":1,"workshop":{"list":[`
    + list
    + `],"in_hand":null,"fitted":[`
    + fitted
    + `]},"tally":{"ticks":7200,"kicks":20,"cracks":2}},"bests":[`
    + bests
    + `]}`
}

pub fn carry_on(waiting: [Int], bests: Str = "") -> BrowserTab {
  tab = open_blank_tab()
  tab.store(:local, "panes", save_of(waiting, bests: bests))
  tab.visit("/")
  tab.set_frame_rate(20)
  tab.click("Carry on Chapel, {13 - waiting.size} of 13 fitted")
  wait(100ms)
  tab
}

// The text of a save that was made a few ticks before the end of the clean run, after `idle`
// seconds.
pub fn save_near_end(church: Church, seed: Seed, idle: Int = 0) -> Text {
  wall = Wall(church, seed)
  whole = clean_run(wall).recording else panic("it was recorded")
  var played = Run(wall)
  for _ in 0..120 * idle { _ = played.step(Controls {}) }
  for controls in whole[..whole.size - 6] { _ = played.step(controls) }
  "\{\"unfinished\":{json.encode(Unfinished.of(played))}}"
}

// Plays the end of the clean run in a tab that's at the title, and goes back there. Playing all of
// it is slow, so only one test does that.
pub fn finish_clean_run(tab: BrowserTab, church: Church, seed: Seed, idle: Int = 0) {
  tab.store(:local, "panes", save_near_end(church, seed, idle: idle))
  tab.click("Carry on {church.label}, {church.panes - 1} of {church.panes} fitted")
  expect becomes_true(1s, () => tally(tab)[0] == "{church.panes} of {church.panes}")
  tab.press("p")
  tab.click("Leave the rope")
}

// A tab at the title, where the pilot keeps still, which makes a test quicker.
pub fn quiet_tab() -> BrowserTab {
  tab = open_blank_tab()
  tab.set_reduced_motion(true)
  tab.visit(wheel)
  tab.set_frame_rate(10)
  tab
}

// Opens the logbook, and reads the entries that are drawn.
pub fn read_logbook(tab: BrowserTab) -> List<Text> {
  tab.click("Logbook")
  entries = tab.texts(css(".entry"))
  tab.click("Close")
  entries
}
