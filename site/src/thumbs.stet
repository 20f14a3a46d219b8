// The controls for a touch screen: a stick for the left thumb, and a kick for the right.
import browser
import icons { Icon }
import ./input
import ./session

// Whether the latest finger came down on a screen that had no other on it.
var is_finger_alone = true

task count_fingers {
  window.on_touchstart(touch => @is_finger_alone = touch.touches.size == 1, capture: true)
  await sleep(forever)
}

// A button that a spare finger can press. The browser clicks only for a finger that was alone.
pub view Button(on.press, children: view(), ...button) {
  fn lift(handle: EventHandle) {
    // If the game was paused under this finger, its click would land on the pause screen.
    if @is_finger_alone and session.phase != :paused { return }
    lifted = browser.event_of(handle)?.as<TouchEvent>() else return
    lifted.prevent_default()
    button = lifted.current_target?.as<Element>() else return
    for finger in lifted.changed_touches {
      if button.contains(finger.target.as<Node>())
          and button.contains(document.element_from_point(finger.client_x, finger.client_y)) {
        on.press()
      }
    }
  }

  <button
    class="spare"
    data-ignores-space
    on.click={on.press()}
    on.touchend={lift(event.handle)}
    ...
  >
    children()
  </button>
}

pub view Pad() {
  // If the game is paused under a thumb, lifting it mustn't click on the pause screen.
  <div class="pad" on.touchend.prevent={}>
    <div
      class="stick"
      role="img"
      aria-label="Stick, to run and to work the rope"
      on.pointerdown={input.push_stick(event)}
      on.pointermove={input.move_stick(event)}
      on.pointerup={input.release_stick(event)}
      on.pointercancel={input.release_stick(event)}
    >
      <span style.translate="{input.stick.run * 55}% {input.stick.pay_out * 55}%">
        <Icon name={icons.move}/>
      </span>
    </div>
    <button
      class="kick primary"
      on.pointerdown={input.touch_kick()}
      on.pointermove={}
      on.pointerup={input.release_kick()}
      on.pointercancel={input.release_kick()}
      on.contextmenu.prevent={}
    >
      "Kick"
    </button>
  </div>
}
