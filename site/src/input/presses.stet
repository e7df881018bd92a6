// How the sky and the buttons take a press from a mouse or a finger. A browser's own click isn't
// enough, for two reasons:
//
// - It makes no click of a tap if another finger is down, as one is while a finger steers her.
// - It sends a finger's click to whatever is under it as it lifts, which may be a pause or a card
//   that has come up since it landed.
//
// So there are three kinds of button. A `Button` counts as the finger lifts, and a finger can slide
// off it. Leap and Let go can't wait for that, so like the sky they count as it lands, and cancel
// its click. Of those two, only Let go is also shown to a mouse and a keyboard.
import browser
import ../vector { Vector }
import ./controls { Pointer }

// Whether several fingers have been down at once, since the screen was last clear of them.
var has_had_company = false

// The page calls this for every finger that lands.
pub fn count_fingers(handle: EventHandle) {
  event = browser.event_of(handle)?.as<TouchEvent>() else return
  @has_had_company = event.touches.size > 1
}

pub fn pointer_of(event: PointerEvent) -> Pointer {
  Pointer {
    point: Vector { x: event.x, y: event.y },
    finger: if event.touch { event.id } else { none },
  }
}

// A finger, a pen or the mouse's left button.
fn is_main_press(event: PointerEvent) -> Bool { event.button == 0 }

pub view Sky(on.press: Pointer, on.move: Pointer, on.lift: Pointer, ...canvas) {
  <canvas
    ...
    on.pointerdown={if is_main_press(event) { on.press(pointer_of(event)) }}
    on.pointermove={on.move(pointer_of(event))}
    on.pointerup={on.lift(pointer_of(event))}
    on.pointercancel={on.lift(pointer_of(event))}
    on.touchend={event.prevent_default()}
  ></canvas>
}

// A finger that has had company counts as it lifts, and anything else by its click, so nothing can
// count twice.
pub view Button(on.click, children: view(), ...button) {
  var pressed_by: Int? = none

  <button
    ...
    on.pointerdown={@pressed_by = event.id}
    on.pointerup={
      is_inside = 0.0 <= event.x <= event.width and 0.0 <= event.y <= event.height
      if event.touch and @has_had_company and @pressed_by == event.id and is_inside {
        await on.click()
      }
    }
    on.click={if not (event.touch and @has_had_company) { await on.click() }}
  >
    children()
  </button>
}

// This holds Leap and Let go, and cancels the click of a finger that lands on either.
pub view ThumbButtons(children: view()) {
  <div class="thumb" on.touchend={event.prevent_default()}>children()</div>
}

// This only shows on a touch screen. A mouse leaps by a click on the sky, and a keyboard by Space.
pub view LeapButton(on.press) {
  <button class="leap for-touch" on.pointerdown={on.press()}>"Leap"</button>
}

// A click that has no count came from the keyboard or a screen reader, with no press before it.
pub view LetGoButton(is_idle: Bool, on.press) {
  <button
    class="let-go"
    class.idle={is_idle}
    on.pointerdown={if is_main_press(event) { on.press() }}
    on.click={if event.click_count == 0 { on.press() }}
  >
    "Let go"
  </button>
}
