// The canvas, which fills the window, and the loop that draws on it.
import browser
import ./controls { Pointer }
import ./draw/ink { Pen }
import ./draw/picture
import ./draw/sky
import ./game
import ./layout { Layout }
import ./measure
import ./vector { Vector }

// A slow device may drop frames without slowing the game, up to this gap.
const longest_frame_ms = 250.0

// A finger on the sky makes no click, which could fall on a pause or a card that has come up since.
pub view Stage() {
  <canvas
    role="img"
    aria-label="The night sky, where the weaver runs on a bridge of magpies"
    on.mount={await animate(element)}
    on.pointerdown={if event.button == 0 { game.press(pointer_of(event)) }}
    on.pointermove={game.follow(pointer_of(event))}
    on.pointerup={game.lift(pointer_of(event))}
    on.pointercancel={game.lift(pointer_of(event))}
    on.touchend={event.prevent_default()}
  ></canvas>
}

pub fn pointer_of(event: PointerEvent) -> Pointer {
  Pointer {
    point: Vector { x: event.x, y: event.y },
    finger: if event.touch { event.id } else { none },
  }
}

fn animate(canvas: HTMLCanvasElement) {
  pen = canvas.get_context("2d") else return
  river = sky.paint_river()
  var last_frame = await Window.next_frame()
  loop {
    now = await Window.next_frame()
    seconds = min(now - last_frame, longest_frame_ms) / 1000.0
    last_frame = now
    game.advance(seconds)

    // She and the arrows have to be clear of a hint in the very frame that brings it up.
    await next_draw()
    layout = measure_layout()
    game.aim_camera(seconds, layout)
    fit_to_window(canvas, pen)
    picture.draw(pen, river, game.scene, game.scene.camera)
    if game.is_under_way and layout is :run(covers) {
      picture.draw_directions(pen, game.scene, covers)
    }
  }
}

fn measure_layout() -> Layout {
  if game.screen == :title { return measure.title() }
  if game.scene.constellation is none { measure.run() } else { measure.finale() }
}

// Past two device pixels for each CSS pixel, a sharper picture isn't worth the time that it takes.
fn fit_to_window(canvas: HTMLCanvasElement, pen: Pen) {
  ratio = min(window.device_pixel_ratio, 2.0)
  size = measure.window_size() * ratio
  if F64(canvas.width) != size.x.round() { canvas.width = size.x.round() }
  if F64(canvas.height) != size.y.round() { canvas.height = size.y.round() }
  pen.set_transform(ratio, 0, 0, ratio, 0, 0)
}
