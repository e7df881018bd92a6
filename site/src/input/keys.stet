// What each key does, on the page and in the pause. controls.stet has the keys that steer.
import ../game
import ./controls

const pause_key = "KeyP"

pub fn press(event: KeyEvent) {
  ignore_if_held(event)

  // Space is for leaping, even if it comes too late, and not for a button that has the focus.
  if event.key == " " and game.is_clear_of_menus { event.prevent_default() }
  if not game.is_steering or is_shortcut(event) { return }
  match event.code {
    "Space" => if not event.repeat { game.leap() }
    "KeyX" => if not event.repeat { game.let_go_of_lantern() }
    "Escape" | keys.pause_key => if not event.repeat { game.pause() }
    code if controls.direction_of(code) is not none => game.hold_key(code)
    else => return
  }

  event.prevent_default()
}

pub fn release(event: KeyEvent) { game.release_key(event.code) }

// No keydown leaves the pause's dialog, which closes for Escape by itself.
pub fn press_in_pause(event: KeyEvent) {
  ignore_if_held(event)
  if event.code == pause_key and not event.repeat and not is_shortcut(event) {
    event.prevent_default()
    game.resume()
  }
}

// A key that's still down from the last screen mustn't press a button on this one, or close it.
fn ignore_if_held(event: KeyEvent) {
  if event.repeat and event.key is " " | "Enter" | "Escape" { event.prevent_default() }
}

// A key that's pressed with one of these is meant for the browser.
fn is_shortcut(event: KeyEvent) -> Bool { event.ctrl or event.meta or event.alt }
