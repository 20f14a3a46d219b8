import json
import test_tabs { BrowserTab, css, role, wait }
import ./helpers { cathedral, finish_clean_run, open_title, quiet_title }
import ./rules/logbook { Finish }
import ./screens { phone }

with test_tabs

test "an empty logbook says how to fill it, and Escape closes it" {
  set_time_limit(2m)
  tab = quiet_title()
  tab.press_in("Logbook", "enter")
  expect tab.is_visible(
    "Finish a window, and it will be here with its seal and your quickest time."
  )
  tab.press("escape")
  expect not tab.is_visible(role(:dialog)) and tab.is_focused("Logbook")
}

test "choosing an entry puts its window on the title, on the smallest screens too" {
  set_time_limit(2m)
  (width, height) = each((320, 520), (640, 300))
  tab = open_title(screen: phone(width, height), frame_rate: 10)
  finish_clean_run(tab, :cathedral, 999_999, idle: 300)
  finish_clean_run(tab, :chapel, 1)
  tab.tap("Logbook")
  wait(500ms)
  expect not tab.overflows_horizontally(css(".book, .entry"))

  // Each has its own glass.
  expect tab.color_at(css("#entry-chapel-1 canvas"), 28.0, 28.0).a == 255
  expect tab.color_at(css("#entry-chapel-1 canvas"), 28.0, 28.0)
    != tab.color_at(css("#entry-cathedral-999999 canvas"), 28.0, 28.0)
  tab.tap(css(".entry", showing: "Cathedral"))
  expect tab.address() == "/?church=cathedral&window=999999" and not tab.is_visible(role(:dialog))
  expect tab.has_text(css(".logbook-line"), "Your best: Bronze, 6:")
}

test "choosing the title's own window shows its seal and time in place of a refusal" {
  set_time_limit(2m)
  tab = quiet_title()
  finish_clean_run(tab, :chapel, 1)
  tab.type("Window no.", "rose")
  tab.click("Logbook")
  tab.click(css(".entry"))
  expect tab.texts(css(".logbook-line p")) == ["Your best: Gold, 0:27"]
}

// Cathedrals no. 1 to 500 were finished in that order.
fn tab_with_500() -> BrowserTab {
  tab = quiet_title()
  tab.hide()
  for seed in 1..=500 {
    finish = Finish { church: :cathedral, seed, seal: :silver, ticks: 120 * seed, order: seed }
    tab.store_file("finishes/{seed}", json.encode(finish).bytes)
  }

  tab.show()
  tab.reload()
  tab
}

test "with 500 entries only a few are drawn, and the keys reach them all" {
  set_time_limit(2m)
  tab = tab_with_500()
  tab.press_in("Logbook", "enter")
  expect tab.is_visible("500 windows") and tab.count(css(".entry")) < 40
  for (key, entry) in [
    ("down", "Cathedral no. 499 Silver, 8:19"),
    ("pagedown", "Cathedral no. 489 Silver, 8:09"),
    ("end", "Cathedral no. 1 Silver, 0:01"),
    ("home", "Cathedral no. 500 Silver, 8:20"),
    ("end", "Cathedral no. 1 Silver, 0:01"),
    ("shift+tab", "Cathedral no. 2 Silver, 0:02"),
  ] {
    tab.press(key)
    wait(200ms)
    expect tab.is_focused(entry)
    expect tab.bounding_box(entry).overlaps(tab.bounding_box(css("#entries")))
  }

  tab.press("enter")
  expect tab.address() == "/?church=cathedral&window=2"
    and tab.is_visible("Your best: Silver, 0:02")
}
