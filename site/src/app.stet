import ./input
import ./stage

view Page() {
  <main
    class="game dark"
    on.keydown={if input.press(event) { event.prevent_default() }}
    on.keyup={input.release(event)}
  >
    <stage.Outside/>
    <stage.Inside/>
  </main>
}
