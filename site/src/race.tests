import test_tabs { BrowserTab, css, wait }
import ./art/figure { Figure }
import ./helpers {
  carry_on_from, finish_clean_run, fit_pane_below, leap_too_hard, outside, quiet_title, tally,
}
import ./rules/climber { Controls }
import ./rules/helpers as rule_helpers { clean_run }
import ./rules/run { Run }
import ./rules/vector { Vector }
import ./rules/wall { Wall }
import ./sample_saves { save_near_end, save_of_run, saved_job }

with test_tabs

fn opacity(tab: BrowserTab, at: Vector) -> Int { outside(tab, "rival", at.x, at.y).a }

// Her limbs at this tick of the clean run.
fn limbs_at(clock: Int) -> List<Vector> {
  wall = Wall(:chapel, 1)
  whole = clean_run(wall).recording else panic("it was recorded")
  var job = Job(wall), motion = Motion(Job(wall))
  for controls in whole[..clock] {
    event = job.step(controls)
    motion.follow(job, event)
  }

  // She makes way for the numbers.
  Figure.of(job, motion).limbs.map(limb => limb.to).filter(end => {
    wall.rose.openings.all(opening => opening.center.distance_to(end) > 0.4)
  })
}

fn is_as_at(tab: BrowserTab, clock: Int) -> Bool {
  limbs_at(clock).all(end => opacity(tab, end) == 255)
}

// Her feet are 1.46 m left of the middle and 0.77 m below it, so this is her trunk.
pub fn is_at_spot(tab: BrowserTab) -> Bool { opacity(tab, Vector { x: -1.45, y: -0.1 }) == 255 }

pub fn wait_for_clock(tab: BrowserTab, time: Str) {
  for _ in 0..200 {
    if tally(tab)[2] == time { return }
    wait(100ms)
  }

  panic("the clock never got there")
}

pub fn tab_with_rival() -> BrowserTab {
  tab = quiet_title()
  finish_clean_run(tab, :chapel, 1)
  tab
}

// The job comes back paused, since she's in the air, and the clock is at just this tick.
pub fn carry_on_in_air(tab: BrowserTab, clock: Int) {
  var played = Run(Wall(:chapel, 1))
  for tick in 0..clock { _ = played.step(Controls { kick: tick >= clock - 10 }) }
  carry_on_from(tab, save_of_run(played))
  wait(200ms)
}

test "the rival repeats the clean run, goes when it ends, and changes nothing in the player's job" {
  set_time_limit(4m)
  tab = quiet_title()
  carry_on_from(tab, save_near_end(:chapel, 1))
  wait(3s)
  tab.click("This one again")
  wait_for_clock(tab, "0:10")
  expect is_at_spot(tab) and tally(tab)[..2] == ["0 of 13", "0"]

  // She casts no shadow inside.
  inside = tab.bounding_box(css(".inside"))
  for across in 0..9 {
    x = inside.width * (0.42 + 0.02 * F64(across))
    expect tab.color_at(css(".layer-shadow"), x, 0.3 * inside.height).a == 0
  }

  last_place = limbs_at(3331)[0]
  wait_for_clock(tab, "0:27")
  wait(500ms)
  expect opacity(tab, last_place) == 255
  wait_for_clock(tab, "0:28")
  expect opacity(tab, last_place) == 0 and tally(tab)[..2] == ["0 of 13", "0"]
}

test "the rival keeps to the clock of a job that was reloaded and carried on" {
  set_time_limit(2m)
  tab = tab_with_rival()
  tab.click("Take the rope")
  fit_pane_below(tab)
  wait_for_clock(tab, "0:08")
  tab.reload()
  tab.click("Carry on Chapel, 1 of 13 fitted")
  wait(200ms)
  expect not is_at_spot(tab)
  wait_for_clock(tab, "0:10")
  expect is_at_spot(tab)
}

test "in a job that comes back paused, she's at that very tick of her run, and waits there" {
  set_time_limit(2m)
  tab = tab_with_rival()
  carry_on_in_air(tab, 720)
  wait(1s)
  expect is_as_at(tab, 720) and not is_as_at(tab, 714) and not is_as_at(tab, 726)
}

test "she keeps to the clock through slowed time" {
  set_time_limit(2m)
  tab = tab_with_rival()
  tab.click("Take the rope")
  tab.set_frame_rate(20)
  leap_too_hard(tab)
  wait(2s)
  tab.press("p")
  wait(100ms)
  saved_tally = saved_job(tab).tally
  expect saved_tally.cracks == 1 and saved_tally.ticks < 360 and is_as_at(tab, saved_tally.ticks)
}

test "she's painted behind the player and the ring, and never over a number" {
  set_time_limit(2m)
  tab = tab_with_rival()
  expect tab.count(css(".layer-glass + .layer-rival + .layer-worker")) == 1

  // Her body is in front of opening 6's number.
  carry_on_in_air(tab, 680)
  expect is_as_at(tab, 680)
  for opening in Wall(:chapel, 1).rose.openings {
    for corner in [Vector {}, Vector { x: 0.22, y: 0.16 }, Vector { x: -0.22, y: -0.16 }] {
      expect opacity(tab, opening.center + corner) == 0
    }
  }
}

test "the switch on the pause screen hides her, and is remembered" {
  set_time_limit(2m)
  tab = tab_with_rival()
  carry_on_in_air(tab, 1200)
  expect is_at_spot(tab) and tab.is_checked("Show the rival")
  tab.tap("Show the rival")
  wait(200ms)
  expect not is_at_spot(tab)
  tab.reload()
  carry_on_in_air(tab, 1200)
  expect not is_at_spot(tab) and not tab.is_checked("Show the rival")
  tab.press_in("Show the rival", "space")
  wait(200ms)
  expect is_at_spot(tab)

  // She doesn't follow the pilot onto the title.
  tab.click("Leave the rope")
  wait(200ms)
  expect not is_at_spot(tab)
}
