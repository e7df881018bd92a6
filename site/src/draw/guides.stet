// What helps her find the way: the stars to gather, the birds' guess, and her own trail.
import browser
import ../camera { Camera, Frame }
import ../crossing { Crossing }
import ../vector { Vector }
import ./ink { Pen, coral, gold, silver }

// An arrow's tip is 30 pixels from its middle.
const arrow_room = 32.0
const arrow_radius = 17.0

// What the page lays over the sky: the lowest of the words along the top, and the buttons in the
// bottom right corner. A hint pushes her and the arrows to the same height, so then she counts too.
pub data Covers { words: Frame? = none, buttons: Frame? = none, weaver: Frame? = none }

// The next star to gather is the brightest, and has a ring round it.
pub fn draw_stars(pen: Pen, crossing: Crossing, camera: Camera, time: F64) {
  next = crossing.stars.next()
  for star in crossing.stars.in_sky() {
    if not camera.shows(star, 130.0) { continue }
    pulse = (time * 2.5 + star.x).sin()
    size = if next == star { 1.0 } else { 0.6 }
    ink.glow(pen, star, 120.0 * size, gold, 0.5)
    ink.sparkle(pen, star, (30.0 + pulse * 4.0) * size, "#fff6dc")
    if next == star {
      ink.ring(pen, star, 52.0 + pulse * 3.0, gold.css(alpha: 0.45), 1.2)
    }
  }
}

// The thread runs through the steps that the birds expect, and reddens as they lose her.
pub fn draw_forecast(pen: Pen, crossing: Crossing) {
  if crossing.phase is not :waiting | :running { return }
  color = gold.blend(coral, crossing.forecast.doubt(crossing.weaver))
  steps = crossing.forecast.steps(crossing.weaver)
  ink.line(pen, steps.map(step => step.place), color.css(alpha: 0.4), 1.4)
  for bird in crossing.flock.birds {
    foothold = bird.foothold else continue
    if not bird.is_in_place() {
      ink.ring(pen, foothold.place, 5.0, color.css(alpha: 0.8), 1.4)
    }
  }

  // A step whose bird is coming has a ring, and one that waits for a bird has a cross.
  for step in crossing.waiting_steps() {
    for arm in [Vector { x: 4.5, y: 4.5 }, Vector { x: 4.5, y: -4.5 }] {
      ink.line(pen, [step.place - arm, step.place + arm], silver.css(alpha: 0.8), 1.8)
    }
  }
}

// Each foothold leaves an ember, which will be a star if she gets across.
pub fn draw_embers(pen: Pen, crossing: Crossing, camera: Camera) {
  color = silver.css(alpha: 0.55)
  for step in crossing.steps {
    if camera.shows(step.place, 5.0) { ink.disc(pen, step.place, 1.7, color) }
  }
}

// Arrows at the edge of the screen point to the herdsman and the next star, when they're off it.
pub fn draw_bearings(pen: Pen, crossing: Crossing, camera: Camera, covers: Covers) {
  if bearing(camera, crossing.night.herdsman, covers: covers) is some(point) {
    draw_arrow(pen, point, camera.to_screen(crossing.night.herdsman), "#86d0c0")
    pen.save()
    pen.translate(point.x, point.y)
    ink.disc(pen, Vector { y: 3.0 }, 5.0, "#ffe6cf")
    ink.shape(pen, "M-11 1L0 -9L11 1Z", "#e2b866")
    pen.restore()
  }

  star = crossing.stars.next() else return
  point = bearing(camera, star, covers: covers) else return
  draw_arrow(pen, point, camera.to_screen(star), gold.css())
  ink.sparkle(pen, point, 11.0, gold.css())
}

// Where the line to a place meets a frame just inside the screen, which clears what covers it.
pub fn bearing(camera: Camera, place: Vector, covers: Covers = Covers {}) -> Vector? {
  if camera.shows(place, 50.0) { return none }
  top = max(92.0, (covers.words?.far_corner().y else 0.0) + arrow_room)
  half = Vector {
    x: max(1.0, camera.screen.x / 2.0 - 38.0),
    y: max(1.0, (camera.screen.y - 92.0 - top) / 2.0),
  }

  middle = Vector { x: camera.screen.x / 2.0, y: top + half.y }
  way = camera.to_screen(place) - middle
  var point = middle + way / max(way.x.abs() / half.x, way.y.abs() / half.y)
  if covers.buttons is some(buttons) and point.y > buttons.corner.y - arrow_room {
    point.x = min(point.x, buttons.corner.x - arrow_room)
  }

  if covers.weaver is some(weaver) and point.y < top + arrow_radius {
    taken = weaver.inset(-arrow_radius)
    if taken.has(point) { point.x = max(arrow_room, taken.corner.x) }
  }

  point
}

fn draw_arrow(pen: Pen, point: Vector, target: Vector, color: Str) {
  ink.disc(pen, point, arrow_radius, "rgb(9 13 44 / 0.7)")
  ink.ring(pen, point, arrow_radius, color, 1.2)
  pen.save()
  pen.translate(point.x, point.y)
  pen.rotate((target - point).angle())
  ink.shape(pen, "M20 -7L30 0L20 7Z", color)
  pen.restore()
}

test "a bearing points at a place that's off the screen, and not at one that's on it" {
  camera = Camera { center: Vector {}, zoom: 1.0, screen: Vector { x: 876.0, y: 584.0 } }
  expect bearing(camera, Vector { x: 300.0 }) is none
  expect bearing(camera, Vector { x: 1600.0, y: 400.0 }) == Vector { x: 838.0, y: 392.0 }
  expect bearing(camera, Vector { y: -400.0 }) == Vector { x: 438.0, y: 92.0 }
}

test "whichever way it points, an arrow is on the screen, below the hint and clear of the buttons" (
  extra_width: u8,
  extra_height: u8,
  hint_bottom: u8,
  way: u8,
  is_wide: Bool,
) {
  least = if is_wide { Vector { x: 568.0, y: 320.0 } } else { Vector { x: 320.0, y: 568.0 } }
  screen = least + Vector { x: F64(extra_width), y: F64(extra_height) } * 7.0
  hint = Frame { corner: Vector {}, size: Vector { x: screen.x, y: F64(hint_bottom) } }
  buttons = Frame {
    corner: screen - Vector { x: 104.0, y: 158.0 },
    size: Vector { x: 88.0, y: 142.0 },
  }

  camera = Camera { center: Vector {}, zoom: 1.0, screen }
  place = Vector { x: F64(way).cos(), y: F64(way).sin() } * 3000.0
  point = bearing(camera, place, covers: Covers { words: hint, buttons }) else panic("no arrow")
  expect 30.0 < point.x < screen.x - 30.0 and F64(hint_bottom) + 30.0 < point.y < screen.y - 30.0
  expect point.x + 30.0 < buttons.corner.x or point.y + 30.0 < buttons.corner.y
}

test "an arrow steps aside for her under a hint, and no other arrow moves" (way: u8, across: u8) {
  screen = each(Vector { x: 568.0, y: 320.0 }, Vector { x: 320.0, y: 568.0 })
  hint = Frame { corner: Vector {}, size: Vector { x: screen.x, y: 90.0 } }
  middle = Vector { x: screen.x * (0.3 + 0.4 * F64(across) / 255.0), y: 116.0 }
  size = Vector { x: 46.0, y: 46.0 }
  weaver = Frame { corner: middle - size / 2.0, size }

  camera = Camera { center: Vector {}, zoom: 1.0, screen }
  place = Vector { x: F64(way).cos(), y: F64(way).sin() } * 3000.0
  usual = bearing(camera, place, covers: Covers { words: hint }) else panic("no arrow")
  point = bearing(camera, place, covers: Covers { words: hint, weaver }) else panic("no arrow")
  expect point.distance_to(middle) > 39.9 and point.y == usual.y and point.x > 30.0
  expect point == usual or usual.distance_to(middle) < 57.0
}
