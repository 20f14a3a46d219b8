import widgets/toasts
import ./input
import ./panel
import ./stage

view Page() {
  <main
    class="game dark"
    on.keydown={if input.press(event) { event.prevent_default() }}
    on.keyup={input.release(event)}
  >
    <stage.Outside/>
    <stage.Inside/>
    <panel.Advice/>
    <panel.Progress/>
    <toasts.ToastList/>
  </main>
}
