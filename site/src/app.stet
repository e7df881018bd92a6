// A game in which the weaver crosses the sky on a bridge of forty magpies.
import ./game
import ./gauges { Gauges }
import ./input/keys
import ./input/presses { count_fingers, pointer_of }
import ./menus
import ./sound { SoundButton }
import ./stage { Stage }
import ./title { Title }

view Page() {
  <main
    class="dark"
    on.keydown={keys.press(event)}
    on.keyup={keys.release(event)}
    on.pointermove={game.notice(pointer_of(event))}
    on.touchstart={count_fingers(event.handle)}
  >
    <Stage/>
    if game.is_under_way { <Gauges crossing={game.scene.crossing}/> }
    match game.screen {
      :title => <Title/>
      :paused => <menus.Pause/>
      :playing => if game.scene.ending_to_show() is some(ending) {
        <menus.Outcome ending={ending}/>
      }
    }

    // Nothing behind the pause can be pressed, so it has a sound button of its own.
    if game.screen != :paused { <SoundButton/> }
  </main>
}
