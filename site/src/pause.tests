import test_tabs { BoundingBox, css, role, wait }
import ./helpers { cathedral, open_title, start_game }
import ./rules/pilot { half_done }
import ./rules/run { Run }
import ./rules/wall { Wall }
import ./sample_saves { save_of, save_of_run }
import ./screens { Screen, desktop, screen_sizes }

with test_tabs

test "only the pause screen lists R among its keys" {
  tab = start_game()
  expect tab.texts(css(".keys dt")) == ["← →", "↑ ↓", "Space"]
  tab.press("p")
  expect tab.texts(css("dialog .keys div")).last() == "R Start again"
}

test "on any screen, the pause box shows its buttons and its switch without scrolling" {
  set_time_limit(4m)
  tab = start_game(screen: Screen { ..desktop, has_touch: each(false, true) })
  tab.press("p")
  wait(300ms)
  var cut_off = List<(Int, Int)>()
  for (width, height) in screen_sizes() + [(640, 353), (738, 737), (1280, 545)] {
    tab.resize(width, height)
    frame = tab.bounding_box(role(:dialog))
    is_whole = tab.bounding_boxes(css("dialog .menu :is(button, input)"))
      .all(box => { 0.0 <= box.y - frame.y <= frame.height - box.height })

    if not is_whole { cut_off.push((width, height)) }
  }

  expect cut_off == []
}

// Chromium gives a tap to a button that's up to this many pixels from the middle of the finger.
const finger_reach = 16.0

fn is_within_reach(a: BoundingBox, b: BoundingBox) -> Bool {
  across = max(a.x - b.x - b.width, b.x - a.x - a.width)
  down = max(a.y - b.y - b.height, b.y - a.y - a.height)
  max(across, down) <= finger_reach
}

// The panel grows with the screen's width, and each menu's buttons wrap at a width of their own.
fn menu_sizes() -> List<(Int, Int)> {
  screen_sizes()
    + [(640, 360), (667, 375), (720, 360), (481, 520)]
    + List.filled_by(7, step => (1040 + 10 * step, 545))
}

test "on any screen, a finger that has pressed Carry on can't reach a button that gives up a job" {
  set_time_limit(5m)
  screen = Screen { ..desktop, has_touch: each(false, true) }
  tab = open_title(screen: screen, is_still: true, frame_rate: 1)

  // These give the title its narrowest Carry on, and its widest and lowest.
  large_job = Run.unrecorded(half_done(Wall(:cathedral, 1)))
  saved_jobs = [
    save_of(List.filled_by(12, pane => pane + 1)),
    save_of_run(large_job, bests: `{"church":"chapel","ticks":9000}`),
  ]

  on_title = menu_sizes().map(size => {
    tab.resize(size.0, size.1)
    saved_jobs.map(save => {
      tab.store(:local, "panes", save)
      tab.bounding_box(css(".actions .primary"))
    })
  })

  // With another tab's job in the way, the pause box's Carry on brings up a question.
  tab.click(css(".actions .primary"))
  tab.press("p")
  tab.store(:local, "panes", save_of([0, 5]))
  var within_reach = List<Text>()
  for index, (width, height) in menu_sizes() {
    tab.resize(width, height)
    (on_pause, start_again) = (tab.bounding_box("Carry on"), tab.bounding_box("Start again"))
    if on_title[index].any(box => is_within_reach(box, start_again)) {
      within_reach.push("Start again at {width} by {height}")
    }

    tab.press("p")
    if is_within_reach(on_pause, tab.bounding_box("Replace it")) {
      within_reach.push("Replace it at {width} by {height}")
    }

    tab.press("escape")
  }

  expect within_reach == []
}
