// A browser makes no click of a tap if another finger is down, as one is whenever she's steered by
// touch. The button here takes such a tap all the same.
import browser

// Whether several fingers have been down at once, since the screen was last clear of them.
var has_had_company = false

// The page calls this for every finger that lands.
pub fn count_fingers(handle: EventHandle) {
  event = browser.event_of(handle)?.as<TouchEvent>() else return
  @has_had_company = event.touches.size > 1
}

// A finger that has had company counts as it lifts, and anything else by its click, so nothing can
// count twice.
pub view Button(on.click, children: view(), ...button) {
  var pressed_by: Int? = none

  <button
    ...
    on.pointerdown={@pressed_by = event.id}
    on.pointerup={
      is_inside = 0.0 <= event.x <= event.width and 0.0 <= event.y <= event.height
      if event.touch and @has_had_company and @pressed_by == event.id and is_inside {
        await on.click()
      }
    }
    on.click={if not (event.touch and @has_had_company) { await on.click() }}
  >
    children()
  </button>
}
