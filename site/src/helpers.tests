// What the page tests share: ways to open a tab, the player's steps, and readings of the page.
import test_tabs { BrowserTab, TestColor, becomes_true, css, open_blank_tab, role, wait }
import ./rules/rose { Church, Seed }
import ./sample_saves { job_in, save_near_end }
import ./screens { Screen, desktop }

// This window is a wheel of twelve petals. Opening 1 is at ten o'clock, just below where she
// starts.
pub const wheel = "/?church=chapel&window=1"
pub const cathedral = "/?church=cathedral&window=3"

// Every other helper that opens a tab begins here. A test is quicker with fewer frames, and with
// `is_still`, which keeps the title's pilot from playing.
pub fn open_title(
  address: Str = wheel,
  screen: Screen = desktop,
  save: Str? = none,
  is_still: Bool = false,
  frame_rate: Int = 20,
) -> BrowserTab {
  tab = open_blank_tab()
  if screen.has_touch { tab.add_touch_screen() }
  tab.resize(screen.width, screen.height)
  tab.set_reduced_motion(is_still)
  if save is some(text) { tab.store(:local, "panes", text) }
  tab.visit(address)
  tab.set_frame_rate(frame_rate)
  tab
}

pub fn quiet_title() -> BrowserTab { open_title(is_still: true, frame_rate: 10) }

// A new job, two frames in, so that it has been painted.
pub fn start_game(
  address: Str = wheel,
  screen: Screen = desktop,
  frame_rate: Int = 20,
) -> BrowserTab {
  tab = open_title(address, screen, frame_rate: frame_rate)
  if screen.has_touch { tab.tap("Take the rope") } else { tab.click("Take the rope") }
  wait(2s / frame_rate)
  tab
}

// A saved job, two frames in. The address names no window, so that has to come from the save.
pub fn carry_on(save: Str, screen: Screen = desktop, frame_rate: Int = 20) -> BrowserTab {
  tab = open_title("/", screen, save: save, frame_rate: frame_rate)
  tab.click(carry_on_button(save))
  wait(2s / frame_rate)
  tab
}

// Gives this save to a tab that's at the title, and carries on from it.
pub fn carry_on_from(tab: BrowserTab, save: Str) {
  tab.store(:local, "panes", save)
  tab.click(carry_on_button(save))
}

fn carry_on_button(save: Str) -> Text {
  job = job_in(save)
  "Carry on {job.church.label}, {job.workshop.fitted_count()} of {job.church.panes} fitted"
}

pub fn hold(tab: BrowserTab, keys: [Str], time: Duration) {
  for key in keys { tab.key_down(key) }
  wait(time)
  for key in keys { tab.key_up(key) }
}

pub fn advice(tab: BrowserTab) -> Text { tab.texts(css(".advice")).join("") }
pub fn tally(tab: BrowserTab) -> List<Text> { tab.texts(css(".tally dd")) }
pub fn in_hand(tab: BrowserTab) -> Text { tab.texts(css(".in-hand .pane")).join("") }
pub fn workshop_list(tab: BrowserTab) -> Text { tab.texts(css("li.pane")).join(" ") }

pub fn is_sound_on(tab: BrowserTab) -> Bool {
  tab.attribute(css("[aria-label=Sound]"), "aria-pressed") == "true"
}

pub const crack_notice = "Pane 1 cracked, and is back on the workshop list."

// Walks down the wall until she's beside the opening.
pub fn walk_down_to_opening(tab: BrowserTab) {
  tab.key_down("down")
  expect becomes_true(6s, () => advice(tab) == "Hold still, and she'll fit it.")
  wait(200ms)
  tab.key_up("down")
}

// Fits the pane in her hands, and waits for the next.
pub fn fit_pane_below(tab: BrowserTab) {
  walk_down_to_opening(tab)
  wait(1600ms)
}

// One kick on the spot ends the first lesson, so that the advice says where she is.
pub fn kick_and_land(tab: BrowserTab) {
  tab.press("space")
  wait(1s)
}

// From her starting place, this has her drop too fast into an empty opening.
pub fn leap_too_hard(tab: BrowserTab) { hold(tab, ["right", "down", "space"], 1250ms) }

pub fn crack_first_pane(tab: BrowserTab) {
  leap_too_hard(tab)
  expect becomes_true(3s, () => tally(tab)[1] == "1")
}

// Plays the end of the clean run in a tab that's at the title, and goes back there. Playing all of
// it is slow, so only one test does that.
pub fn finish_clean_run(tab: BrowserTab, church: Church, seed: Seed, idle: Int = 0) {
  carry_on_from(tab, save_near_end(church, seed, idle: idle))
  expect becomes_true(1s, () => tally(tab)[0] == "{church.panes} of {church.panes}")
  tab.press("p")
  tab.click("Leave the rope")
}

// Opens the logbook, and reads the entries that are drawn.
pub fn read_logbook(tab: BrowserTab) -> List<Text> {
  tab.click("Logbook")
  entries = tab.texts(css(".entry"))
  tab.click("Close")
  entries
}

// The color of a layer of the outside picture on the desktop, in meters from the rose's middle.
pub fn outside(tab: BrowserTab, layer: Str, x: F64, y: F64) -> TestColor {
  // The picture is 857.6 by 800 pixels, and runs from 7.82 m above the middle to 5.75 m below it.
  scale = 800.0 / 13.57
  tab.color_at(css(".layer-{layer}"), 857.6 / 2.0 + x * scale, (y + 7.82) * scale)
}

pub fn expect_new_job(tab: BrowserTab) {
  expect not tab.is_visible(role(:dialog)) and tally(tab) == ["0 of 13", "0", "0:00"]
  expect tab.texts(css(".open-seal")) == ["Gold by 0:40"]
  expect in_hand(tab) == "1" and workshop_list(tab) == "2 3 4 5 6 7 8 9 10 11 12 13"
  expect advice(tab) == "Kick off and pay out rope, to bound down to opening 1."
  expect tab.count(css(".toast")) == 0
}
