// Where the camera looks: behind the title, during a run and in the finale.
import ./camera { Camera, Frame }
import ./crossing { Crossing }
import ./lantern { ring_radius }
import ./layout { Layout }
import ./scene { Scene }
import ./vector { Vector }

// The camera lags behind where it should be by about this many seconds.
const running_lag = 0.35
const finale_lag = 0.55

// She and her ribbons stay within this of her waist, across and down, as she runs behind the title.
const weaver_reach = Vector { x: 140.0, y: 115.0 }

// Without her ribbons, she stays within this of it.
const body_reach = Vector { x: 50.0, y: 50.0 }

const pixels_below_hint = 3.0

// Moves the camera on by a frame that took `seconds`.
pub fn aim_camera(edit scene: Scene, seconds: F64, screen: Vector, layout: Layout) {
  match layout {
    :title(room) => {
      scene.camera.chase(view_behind_title(scene, screen), seconds, running_lag)
      if room is some(frame) {
        scene.camera.keep_in(frame, scene.figure.waist(), weaver_reach)
      }
    }
    :run(covers) => {
      scene.camera.chase(view_of_weaver(scene, screen), seconds, running_lag)
      if covers.hint is some(hint) { keep_below(edit scene, hint) }
    }
    :finale(card, sound_button) => {
      target = if scene.is_embrace_over() {
        view_of_constellation(scene.crossing, screen, card else likely_card(screen), sound_button)
      } else {
        view_of_embrace(scene.crossing, screen)
      }

      scene.camera.chase(target, seconds, finale_lag)
    }
  }
}

// The title's words are on the left of a wide screen, and at the top of a tall one.
fn view_behind_title(scene: Scene, screen: Vector) -> Camera {
  usual = view_of_weaver(scene, screen)
  shift = if screen.x > screen.y {
    Vector { x: screen.x * 0.24 }
  } else {
    Vector { y: screen.y * 0.12 }
  }

  Camera { ..usual, center: usual.center - shift / usual.zoom }
}

fn view_of_weaver(scene: Scene, screen: Vector) -> Camera {
  var weaver = copy scene.crossing.weaver
  if scene.crossing.phase == :running {
    weaver.position = weaver.position + weaver.velocity() * scene.lead
  }

  if scene.crossing.phase is :falling(_) { weaver.position = scene.figure.feet }
  camera.following(weaver, screen)
}

fn keep_below(edit scene: Scene, hint: Frame) {
  // A fall brings up its hint as it begins. She drops clear of that, so the view needn't jump.
  if scene.crossing.phase is :falling(_) and not scene.figure.is_on_thread { return }
  corner = Vector { y: hint.far_corner().y }
  below = Frame { corner, size: scene.camera.screen - corner }.inset(pixels_below_hint)
  scene.camera.keep_in(below, waist_as_drawn(scene), body_reach)
}

fn waist_as_drawn(scene: Scene) -> Vector {
  scene.figure.waist() + scene.figure.velocity * scene.lead
}

// The part of the screen that she's in, her ribbons aside.
pub fn frame_of_weaver(scene: Scene) -> Frame {
  corner = scene.camera.to_screen(waist_as_drawn(scene) - body_reach)
  Frame { corner, size: body_reach * (2.0 * scene.camera.zoom) }
}

fn view_of_embrace(crossing: Crossing, screen: Vector) -> Camera {
  zoom = camera.following(crossing.weaver, screen).zoom * 1.6
  Camera { center: crossing.night.herdsman - Vector { y: 40.0 }, zoom, screen }
}

// The constellation goes left of the sound button or below it, whichever shows it larger.
fn view_of_constellation(
  crossing: Crossing,
  screen: Vector,
  card: Vector,
  sound_button: Frame?,
) -> Camera {
  (left, below) = clear_of(beside(card, screen), sound_button)
  margin = min(screen.x, screen.y) * 0.09
  first = overview(crossing, left.inset(margin), screen)
  second = overview(crossing, below.inset(margin), screen)
  if first.zoom >= second.zoom { first } else { second }
}

// The view that has every foothold, the lovers' bank and any ring of lanterns in a frame.
pub fn overview(crossing: Crossing, frame: Frame, screen: Vector) -> Camera {
  herdsman = crossing.night.herdsman
  bank = [herdsman + Vector { x: 150.0, y: 60.0 }, herdsman - Vector { x: 60.0, y: 90.0 }]
  var places = crossing.steps.map(step => step.place) + bank
  if not crossing.flock.lanterns.is_empty() {
    corner = Vector { x: ring_radius, y: ring_radius }
    places.extend([herdsman - corner, herdsman + corner])
  }

  camera.framing(places, frame, screen)
}

// The camera starts to pull back before there's a card to measure. style.css puts the card on the
// right of a wide screen, and at the bottom of a tall one.
fn likely_card(screen: Vector) -> Vector {
  if screen.x > screen.y { Vector { x: screen.x - 360.0 } } else { Vector { y: screen.y - 330.0 } }
}

// The part of the screen that's left of the card or above it, whichever has more room.
fn beside(card: Vector, screen: Vector) -> Frame {
  size = if card.x > card.y {
    Vector { ..screen, x: card.x }
  } else {
    Vector { ..screen, y: card.y }
  }

  Frame { corner: Vector {}, size }
}

// The part of a frame at the screen's top left that's left of the button, and the part below it.
fn clear_of(frame: Frame, button: Frame?) -> (Frame, Frame) {
  box = button else return (frame, frame)
  drop = Vector { y: box.far_corner().y }
  left = Frame { ..frame, size: Vector { ..frame.size, x: min(frame.size.x, box.corner.x) } }
  (left, Frame { corner: drop, size: frame.size - drop })
}
