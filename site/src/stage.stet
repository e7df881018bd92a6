// The canvas, which fills the window, and the loop that draws on it.
import browser
import ./draw/ink { Pen }
import ./draw/picture
import ./draw/sky
import ./game
import ./input/presses { Sky }
import ./layout { Layout }
import ./measure

// A slow device may drop frames without slowing the game, up to this gap.
const longest_frame_ms = 250.0

pub view Stage() {
  <Sky
    role="img"
    aria-label="The night sky, where the weaver runs on a bridge of magpies"
    on.mount={await animate(element)}
    on.press={game.press(value)}
    on.move={game.follow(value)}
    on.lift={game.lift(value)}
  />
}

fn animate(canvas: HTMLCanvasElement) {
  pen = canvas.get_context("2d") else return
  river = sky.paint_river()
  var last_frame = await Window.next_frame()
  loop {
    now = await Window.next_frame()
    seconds = min(now - last_frame, longest_frame_ms) / 1000.0
    last_frame = now
    game.advance(seconds)

    // She and the arrows have to be clear of a hint in the very frame that brings it up.
    await next_draw()
    layout = measure_layout()
    game.aim_camera(seconds, layout)
    fit_to_window(canvas, pen)
    picture.draw(pen, river, game.scene, game.scene.camera)
    if game.is_under_way and layout is :run(covers) {
      picture.draw_directions(pen, game.scene, covers)
    }
  }
}

fn measure_layout() -> Layout {
  if game.screen == :title { return measure.title() }
  if game.scene.constellation is none { measure.run() } else { measure.finale() }
}

// Past two device pixels for each CSS pixel, a sharper picture isn't worth the time that it takes.
fn fit_to_window(canvas: HTMLCanvasElement, pen: Pen) {
  ratio = min(window.device_pixel_ratio, 2.0)
  size = measure.window_size() * ratio
  if F64(canvas.width) != size.x.round() { canvas.width = size.x.round() }
  if F64(canvas.height) != size.y.round() { canvas.height = size.y.round() }
  pen.set_transform(ratio, 0, 0, ratio, 0, 0)
}
