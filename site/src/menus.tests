import test_tabs { BrowserTab, css, wait }
import ./helpers { advice, carry_on, fit_pane_below, open_title, tally }
import ./sample_saves { save_of }
import ./screens { Screen }

with test_tabs

test "nothing that the pilot does behind the title counts for the player" {
  tab = open_title(frame_rate: 10)
  wait(4s)
  tab.press("space")
  expect tally(tab) == ["0 of 13", "0", "0:00"]
  wait(500ms)
  expect advice(tab) == "Kick off and pay out rope, to bound down to opening 1."
}

const refusal = "Type a whole number from 1 to 999999."

test "a typed number chooses its window, and anything else is refused" {
  set_time_limit(2m)
  tab = open_title(frame_rate: 5)
  for text in ["4242", "0", "1000000", "4.5", "rose", "", "-7", "99999999999999999999", "4242"] {
    tab.type("Window no.", text)
    tab.press("enter")
    expect tab.is_visible(refusal) == (text != "4242")
    expect tab.value("Window no.") == "4242" and tab.address() == "/?church=chapel&window=4242"
    expect tab.is_visible("Take the rope")
  }
}

test "typing replaces the number, on coming to its field and after a refusal" {
  set_time_limit(2m)
  tab = open_title(frame_rate: 5)
  tab.click("Window no.")
  for key in ["0", "enter", "4", "2", "enter"] { tab.press(key) }
  expect tab.address() == "/?church=chapel&window=42"
}

// A phone's number pad may have no Enter.
test "a typed number is also taken on leaving the field, and a refusal goes with its window" {
  set_time_limit(2m)
  tab = open_title(frame_rate: 5)
  tab.type("Window no.", "0")
  tab.press("tab")
  expect tab.is_visible(refusal)
  tab.click("Abbey 25 panes")
  expect not tab.is_visible(refusal)
  tab.type("Window no.", " 999999 ")
  tab.tap("Take the rope")
  expect tab.address() == "/?church=abbey&window=999999" and tally(tab)[0] == "0 of 25"
}

test "the last pane ends the game, and sets a best time only if it's quicker" {
  (best, verdict, shown) = each(
    (9000, "That's your quickest chapel yet.", "1:01"),
    (6000, "Your quickest chapel took 0:50.", "0:50"),
  )

  tab = carry_on(save_of([0], bests: "\{\"church\":\"chapel\",\"ticks\":{best}}"))
  fit_pane_below(tab)
  wait(2s)
  expect tab.is_focused(css("h1", text: "Every pane is home"))
  expect tab.texts(css(".result")) == ["Chapel window no. 1 took 1:01, with 20 kicks and 2 cracks."]
  expect tab.texts(css(".best")) == [verdict]
  tab.click("Next window")
  expect tab.is_visible("Chapel 13 panes Best {shown}") and tab.is_visible("Take the rope")
  expect tab.is_visible("Abbey 25 panes")
}

test "a new best time leaves those of the other sizes alone" {
  set_time_limit(2m)

  // One of the others is quicker than hers, and one is slower.
  others = `{"church":"abbey","ticks":1200},{"church":"cathedral","ticks":36000}`
  tab = carry_on(save_of([0], bests: others + each("", `,{"church":"chapel","ticks":9000}`)))
  fit_pane_below(tab)
  wait(2s)
  tab.reload()
  expect tab.texts(css(".churches button"))
    == ["Chapel 13 panes Best 1:01", "Abbey 25 panes Best 0:10", "Cathedral 37 panes Best 5:00"]
}

fn is_menu_in_view(tab: BrowserTab, width: Int, height: Int) -> Bool {
  tab.bounding_boxes(css(".menu :is(h1, p, button, input)")).all(box => {
    0.0 <= box.x <= F64(width) - box.width and 0.0 <= box.y <= F64(height) - box.height
  })
}

test "on the smallest screens, all of each menu is in view" {
  set_time_limit(2m)
  (width, height) = each((320, 520), (640, 300))
  tab = open_title(screen: Screen { width, height, has_touch: each(false, true) }, frame_rate: 10)
  expect is_menu_in_view(tab, width, height)
  tab.store(:local, "panes", save_of([0], bests: `{"church":"chapel","ticks":9000}`))
  tab.type("Window no.", "0")
  tab.press("enter")
  expect is_menu_in_view(tab, width, height)
  tab.click("Carry on Chapel, 12 of 13 fitted")
  tab.click("Pause and help")
  wait(300ms)
  expect is_menu_in_view(tab, width, height - 16)
  tab.click("Carry on")
  fit_pane_below(tab)
  wait(2s)
  expect tab.is_visible("Silver seal") and is_menu_in_view(tab, width, height)
}
