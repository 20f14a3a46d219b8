import test_tabs { BoundingBox, BrowserTab, css, role, wait }
import ./helpers { cathedral, expect_new_job, fit_pane_below, open_title, start_game, tally }
import ./rules/pilot { half_done }
import ./rules/run { Run }
import ./rules/wall { Wall }
import ./sample_saves { save_of, save_of_run }
import ./screens { Screen, desktop, phone, screen_sizes }

with test_tabs

test "only the pause screen lists R among its keys" {
  tab = start_game()
  expect tab.texts(css(".keys dt")) == ["← →", "↑ ↓", "Space"]
  tab.press("p")
  expect tab.texts(css("dialog .keys div")).last() == "R Start again"
}

test "on any screen, the pause box shows its buttons and its switch without scrolling" {
  set_time_limit(4m)
  tab = start_game(screen: Screen { ..desktop, has_touch: each(false, true) })
  tab.press("p")
  wait(300ms)
  var cut_off = List<(Int, Int)>()
  for (width, height) in screen_sizes() {
    tab.resize(width, height)
    frame = tab.bounding_box(role(:dialog))
    is_whole = tab.bounding_boxes(css("dialog .menu :is(button, input)"))
      .all(box => { 0.0 <= box.y - frame.y <= frame.height - box.height })

    if not is_whole { cut_off.push((width, height)) }
  }

  expect cut_off == []
}

// Chromium gives a tap to a button that's up to this many pixels from the middle of the finger.
const finger_reach = 16.0

fn is_within_reach(a: BoundingBox, b: BoundingBox) -> Bool {
  across = max(a.x - b.x - b.width, b.x - a.x - a.width)
  down = max(a.y - b.y - b.height, b.y - a.y - a.height)
  max(across, down) <= finger_reach
}

// The panel grows with the screen's width, and each menu's buttons wrap at a width of their own.
fn menu_sizes() -> List<(Int, Int)> {
  screen_sizes()
    + [(640, 360), (667, 375), (720, 360), (481, 520)]
    + List.filled_by(7, step => (1040 + 10 * step, 545))
}

test "on any screen, a finger that has pressed Carry on can't reach a button that gives up a job" {
  set_time_limit(5m)
  screen = Screen { ..desktop, has_touch: each(false, true) }
  tab = open_title(screen: screen, is_still: true, frame_rate: 1)

  // These give the title its narrowest Carry on, and its widest and lowest.
  large_job = Run.unrecorded(half_done(Wall(:cathedral, 1)))
  saved_jobs = [
    save_of(List.filled_by(12, pane => pane + 1)),
    save_of_run(large_job, bests: `{"church":"chapel","ticks":9000}`),
  ]

  on_title = menu_sizes().map(size => {
    tab.resize(size.0, size.1)
    saved_jobs.map(save => {
      tab.store(:local, "panes", save)
      tab.bounding_box(css(".actions .primary"))
    })
  })

  // With another tab's job in the way, the pause box's Carry on brings up a question.
  tab.click(css(".actions .primary"))
  tab.press("p")
  tab.store(:local, "panes", save_of([0, 5]))
  var within_reach = List<Text>()
  for index, (width, height) in menu_sizes() {
    tab.resize(width, height)
    (on_pause, start_again) = (tab.bounding_box("Carry on"), tab.bounding_box("Start again"))
    if on_title[index].any(box => is_within_reach(box, start_again)) {
      within_reach.push("Start again at {width} by {height}")
    }

    tab.press("p")
    if is_within_reach(on_pause, tab.bounding_box("Replace it")) {
      within_reach.push("Replace it at {width} by {height}")
    }

    tab.press("escape")
  }

  expect within_reach == []
}

test "on the smallest touch screens, the pause screen needs no scrolling, and a tap starts again" {
  set_time_limit(2m)
  (width, height) = each((320, 520), (640, 300))
  tab = start_game(screen: phone(width, height))
  fit_pane_below(tab)
  tab.tap("Pause and help")
  wait(300ms)
  frame = tab.bounding_box(role(:dialog))
  expect 0.0 <= frame.x <= F64(width) - frame.width and 0.0 <= frame.y <= F64(height) - frame.height
  for control in ["Carry on", "Start again", "Leave the rope", "Show the rival"] {
    box = tab.bounding_box(control)
    expect 0.0 <= box.x - frame.x <= frame.width - box.width
    expect 0.0 <= box.y - frame.y <= frame.height - box.height
  }

  tab.tap("Start again")
  expect_new_job(tab)
}

const carry_on_with_one = "Carry on Chapel, 1 of 13 fitted"

// The title of a phone, with a job that will come back paused.
fn reloaded_in_mid_air(width: Int, height: Int) -> BrowserTab {
  tab = start_game(screen: phone(width, height))
  fit_pane_below(tab)
  tab.tap("Kick")
  wait(200ms)
  tab.tap("Pause and help")
  tab.reload()
  tab
}

// Taps a point of the screen, which has to be somewhere on the target.
fn tap_at(tab: BrowserTab, target: Str, x: F64, y: F64) {
  box = tab.bounding_box(target)
  tab.finger_down(target, x - box.x, y - box.y)
  tab.finger_up()
}

test "a second tap on the left end of the title's Carry on keeps the job, however late it comes" {
  set_time_limit(4m)
  (width, height, delay) =
    each((667, 375, 600ms), (667, 375, 5s), (640, 300, 600ms), (640, 360, 600ms), (720, 360, 600ms))

  tab = reloaded_in_mid_air(width, height)
  button = tab.bounding_box(carry_on_with_one)
  (x, y) = (button.x + 4.0, button.y + button.height / 2.0)
  tap_at(tab, carry_on_with_one, x, y)
  wait(delay)
  expect tab.is_visible("Paused") and tally(tab) == ["1 of 13", "0", "0:03"]
  tap_at(tab, role(:dialog), x, y)
  expect tally(tab) == ["1 of 13", "0", "0:03"]
  tab.reload()
  expect tab.is_visible(carry_on_with_one)
}

test "a job that has come back paused can still be started again" {
  set_time_limit(2m)
  tab = reloaded_in_mid_air(667, 375)
  tab.tap(carry_on_with_one)
  wait(1s)
  tab.tap("Start again")
  expect_new_job(tab)
  tab.reload()
  expect tab.texts(css(".actions button")) == ["Take the rope"]
}
