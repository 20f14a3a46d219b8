import test_tabs { wait }
import ./helpers { start_game }

type FakeSpeaker {}

FakeSpeaker is Speaker {
  fn prepare(self) {}
  fn play(self, _tone: Tone) {}
}

test "a kick makes a sound only while the sound is on" with test_tabs, Speaker = FakeSpeaker {} {
  is_muted = each(false, true)
  tab = start_game()
  if is_muted { tab.press("m") }
  tab.press("space")
  wait(1s)
  expect Speaker.play.calls.size == if is_muted { 0 } else { 2 }
}
