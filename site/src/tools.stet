// The buttons for Sound and Pause, which every device has.
import browser
import icons { Icon }
import ./session
import ./sound

pub view Tools() {
  // Tabbing out of the page from here pauses the game, and this takes the focus when it goes on.
  <div class="tools" tabindex="-1">
    <Button
      aria-label="Sound"
      data-tip="Sound"
      data-tip-keys="M"
      data-tip-side="bottom"
      aria-pressed={sound.is_on}
      on.press={sound.toggle()}
    >
      <Icon name={if sound.is_on { icons.volume_2 } else { icons.volume_x }}/>
    </Button>
    if session.phase is :playing | :paused {
      <Button
        aria-label="Pause and help"
        data-tip="Pause and help"
        data-tip-keys="P"
        data-tip-side="bottom"
        on.press={session.pause()}
      >
        <Icon name={icons.pause}/>
      </Button>
    }
  </div>
}

// Whether the latest finger came down on a screen that had no other on it.
var is_finger_alone = true

task count_fingers {
  window.on_touchstart(touch => @is_finger_alone = touch.touches.size == 1, capture: true)
  await sleep(forever)
}

// A button that a spare finger can press. The browser clicks only for a finger that was alone.
view Button(on.press, children: view(), ...button) {
  fn lift(handle: EventHandle) {
    // If the game was paused under this finger, its click would land on the pause screen.
    if @is_finger_alone and session.phase != :paused { return }
    lifted = browser.event_of(handle)?.as<TouchEvent>() else return
    lifted.prevent_default()
    button = lifted.current_target?.as<Element>() else return
    for finger in lifted.changed_touches {
      if button.contains(finger.target.as<Node>())
          and button.contains(document.element_from_point(finger.client_x, finger.client_y)) {
        on.press()
      }
    }
  }

  <button
    class="icon"
    data-ignores-space
    on.click={on.press()}
    on.touchend={lift(event.handle)}
    ...
  >
    children()
  </button>
}
