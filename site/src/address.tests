import test_tabs { BrowserTab, css, open_tab }
import ./helpers { wheel }

with test_tabs

test "the address names the window, and one that makes no sense is ignored" {
  tab = open_tab("/?church=cathedral&window=77")
  expect tab.value("Window no.") == "77"
  expect tab.texts(css(".churches [aria-pressed=true]")) == ["Cathedral 37 panes"]
  tab.click("Abbey 25 panes")
  expect tab.address() == "/?church=abbey&window=77"
  tab.click("Another")
  expect tab.value("Window no.") != "77"
  tab.visit("/?church=barn&window=-5")
  expect tab.texts(css(".churches [aria-pressed=true]")) == ["Chapel 13 panes"]
}

test "the window that a visitor first sees is in the address, for a friend to open" {
  tab = open_tab("/")
  friend = open_tab(tab.address(), browser: "friend's")
  expect friend.value("Window no.") == tab.value("Window no.")
  expect tab.address().starts_with("/?church=chapel&window=")
}

fn expect_window_in_address(tab: BrowserTab) {
  church = tab.texts(css(".churches [aria-pressed=true]"))[0].cut(' ').0.lower_ascii()
  seed = tab.value("Window no.")
  expect tab.address() == "/?church={church}&window={seed}"
}

test "however a window comes to be on the title screen, the address names it" {
  set_time_limit(2m)
  tab = open_tab(each("/?church=abbey", "/?window=77", "/?church=barn&window=-5", wheel))
  expect_window_in_address(tab)
  for button in ["Another", "Cathedral 37 panes"] {
    tab.click(button)
    expect_window_in_address(tab)
  }
}

test "an address keeps its number if the size is misspelled, and loses its leading zeros" {
  (opened, shown) = each(
    ("/?church=Abbey&window=999999", "/?church=chapel&window=999999"),
    ("/?church=abbey&window=007", "/?church=abbey&window=7"),
  )

  expect open_tab(opened).address() == shown
}

fn has_small_number(tab: BrowserTab, church: Str) -> Bool {
  number = tab.address().strip_prefix("/?church={church}&window=")?.to_int() else return false
  1 <= number <= 9999
}

test "a number that's too large, or Another, gives a window of the same size from 1 to 9999" {
  tab = open_tab("/?church=abbey&window=1000000")
  expect has_small_number(tab, "abbey")
  tab.visit("/?church=cathedral&window=999999")
  expect tab.address() == "/?church=cathedral&window=999999"
  tab.click("Another")
  expect has_small_number(tab, "cathedral")
}
