// A game in which the weaver crosses the sky on a bridge of forty magpies.
import ./controls
import ./game
import ./gauges { Gauges }
import ./menus
import ./sound { SoundButton }
import ./stage { Stage, pointer_of }
import ./title { Title }
import ./touch

view Page() {
  <main
    class="dark"
    on.keydown={press(event)}
    on.keyup={game.release_key(event.code)}
    on.pointermove={game.notice(pointer_of(event))}
    on.touchstart={touch.count_fingers(event.handle)}
  >
    <Stage/>
    if game.is_under_way { <Gauges crossing={game.scene.crossing}/> }
    match game.screen {
      :title => <Title/>
      :paused => <menus.Pause/>
      :playing => if game.scene.ending_to_show() is some(ending) {
        <menus.Outcome ending={ending}/>
      }
    }

    // Nothing behind the pause can be pressed, so it has a sound button of its own.
    if game.screen != :paused { <SoundButton/> }
  </main>
}

fn press(event: KeyEvent) {
  menus.ignore_if_held(event)

  // Space is for leaping, even if it comes too late, and not for a button that has the focus.
  if event.key == " " and game.is_clear_of_menus { event.prevent_default() }
  if not game.is_steering or menus.is_shortcut(event) { return }
  match event.code {
    "Space" => if not event.repeat { game.leap() }
    "KeyX" => if not event.repeat { game.let_go_of_lantern() }
    "Escape" | "KeyP" => if not event.repeat { game.pause() }
    code if controls.direction_of(code) is not none => game.hold_key(code)
    else => return
  }

  event.prevent_default()
}
