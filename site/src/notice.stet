// The notices of a crack and of a failed save.
import notices { Notices }
import widgets/toasts

// A plain toast can't be taken back, but one with a button goes when its action is stopped. So this
// one has a spare button, which notice.css hides, since the toast's own × does the same.
pub action tell_of_crack(pane: Int) {
  overlap if running

  text = "Pane {pane + 1} cracked, and is back on the workshop list."
  _ = await toasts.show_with_button(text, "Dismiss", kind: :warning, duration: 3s)
}

pub fn take_back_cracks() { tell_of_crack.stop() }

pub view Board(is_playing: Bool) {
  // Left to itself, Stet lays a failed save across the foot of the window, where she works.
  if is_playing { <Notices status class="failed-save"/> }
  <toasts.ToastList class="cracks"/>
}
