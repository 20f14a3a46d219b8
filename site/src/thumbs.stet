// The controls for a touch screen: a stick for the left thumb, and a kick for the right.
import icons { Icon }
import ./input

pub view Pad() {
  // If the game is paused under a thumb, lifting it mustn't click on the pause screen.
  <div class="pad" on.touchend.prevent={}>
    <div
      class="stick"
      role="img"
      aria-label="Stick, to run and to work the rope"
      on.pointerdown={input.push_stick(event)}
      on.pointermove={input.move_stick(event)}
      on.pointerup={input.release_stick(event)}
      on.pointercancel={input.release_stick(event)}
    >
      <span style.translate="{input.stick.run * 55}% {input.stick.pay_out * 55}%">
        <Icon name={icons.move}/>
      </span>
    </div>
    <button
      class="kick primary"
      on.pointerdown={input.touch_kick()}
      on.pointermove={}
      on.pointerup={input.release_kick()}
      on.pointercancel={input.release_kick()}
      on.contextmenu.prevent={}
    >
      "Kick"
    </button>
  </div>
}
