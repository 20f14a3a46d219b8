import test_tabs { becomes_true, wait }
import ./helpers { finish_clean_run, quiet_title, start_game, tally, walk_down_to_opening }

type FakeSpeaker {}

FakeSpeaker is Speaker {
  fn prepare(self) {}
  fn play(self, _tone: Tone) {}
  fn hush(self) {}
}

with test_tabs, Speaker = FakeSpeaker {}

test "a kick makes a sound only while the sound is on" {
  is_muted = each(false, true)
  tab = start_game()
  if is_muted { tab.press("m") }
  tab.press("space")
  wait(1s)
  expect Speaker.play.calls.size == if is_muted { 0 } else { 2 }
}

test "M cuts off a bell that's still ringing" {
  set_time_limit(2m)
  tab = start_game()
  walk_down_to_opening(tab)
  expect becomes_true(2s, () => tally(tab)[0] == "1 of 13")
  expect Speaker.play.calls.any(call => call.args.tone.seconds > 2.0)
  expect Speaker.hush.calls.is_empty()
  tab.press("m")
  expect Speaker.hush.calls.size == 1
}

test "however the sound is turned off, the speaker is hushed, and it plays once it's back on" {
  set_time_limit(2m)
  way = each("key", "button", "another tab")
  tab = start_game()
  for round in 1..=2 {
    tab.press("space")
    wait(100ms)
    match way {
      "key" => tab.press("m")
      "button" => tab.click("Sound")
      else => tab.store(:local, "is-muted", "true")
    }

    // She lands in this time, and that isn't heard.
    wait(1s)
    expect Speaker.hush.calls.size == round and Speaker.play.calls.size == round
    tab.press("m")
  }
}

test "the rival kicks, lands and fits her panes in silence" {
  set_time_limit(2m)
  tab = quiet_title()
  finish_clean_run(tab, :chapel, 1)
  tones = Speaker.play.calls.size
  tab.click("Take the rope")
  wait(5s)
  expect tones > 0 and Speaker.play.calls.size == tones
}
