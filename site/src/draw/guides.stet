// What helps her find the way: the stars to gather, the birds' guess, and her own trail.
import browser
import ../camera { Camera, Frame }
import ../crossing { Crossing }
import ../layout { Covers }
import ../vector { Vector }
import ./ink { Pen, coral, gold, silver }

// An arrow's tip is 30 pixels from its middle.
const arrow_room = 32.0
const arrow_radius = 17.0

// An arrow's middle stays this far from the top and the bottom of the screen, which clears a row of
// gauges and the flock's marks.
const arrow_margin_down = 92.0

// At the sides, this leaves eight pixels beyond its tip.
const arrow_margin_across = 38.0

// A star's ring and the herdsman reach about this far from their places, in the sky's units. They
// need no arrow while that much of them shows.
const goal_reach = 50.0

// The next star to gather is the brightest, and has a ring round it.
pub fn draw_stars(pen: Pen, crossing: Crossing, camera: Camera, time: F64) {
  next = crossing.stars.next()
  for star in crossing.stars.in_sky() {
    if not camera.shows(star, 130.0) { continue }
    pulse = (time * 2.5 + star.x).sin()
    size = if next == star { 1.0 } else { 0.6 }
    ink.glow(pen, star, 120.0 * size, gold, 0.5)
    ink.sparkle(pen, star, (30.0 + pulse * 4.0) * size, "#fff6dc")
    if next == star {
      ink.ring(pen, star, 52.0 + pulse * 3.0, gold.css(alpha: 0.45), 1.2)
    }
  }
}

// The thread runs through the steps that the birds expect, and reddens as they lose her.
pub fn draw_forecast(pen: Pen, crossing: Crossing) {
  if crossing.phase is not :waiting | :running { return }
  color = gold.blend(coral, crossing.forecast.doubt(crossing.weaver))
  steps = crossing.forecast.steps(crossing.weaver)
  ink.line(pen, steps.map(step => step.place), color.css(alpha: 0.4), 1.4)
  for bird in crossing.flock.birds {
    foothold = bird.foothold else continue
    if not bird.is_in_place() {
      ink.ring(pen, foothold.place, 5.0, color.css(alpha: 0.8), 1.4)
    }
  }

  // A step whose bird is coming has a ring, and one that waits for a bird has a cross.
  for step in crossing.waiting_steps() {
    for arm in [Vector { x: 4.5, y: 4.5 }, Vector { x: 4.5, y: -4.5 }] {
      ink.line(pen, [step.place - arm, step.place + arm], silver.css(alpha: 0.8), 1.8)
    }
  }
}

// Each foothold leaves an ember, which will be a star if she gets across.
pub fn draw_embers(pen: Pen, crossing: Crossing, camera: Camera) {
  color = silver.css(alpha: 0.55)
  for step in crossing.steps {
    if camera.shows(step.place, 5.0) { ink.disc(pen, step.place, 1.7, color) }
  }
}

// Arrows at the edge of the screen point to the herdsman and the next star, when they're off it.
pub fn draw_bearings(pen: Pen, crossing: Crossing, camera: Camera, covers: Covers, weaver: Frame) {
  if arrow_to(camera, crossing.night.herdsman, covers, weaver) is some(point) {
    draw_arrow(pen, point, camera.to_screen(crossing.night.herdsman), "#86d0c0")
    pen.save()
    pen.translate(point.x, point.y)
    ink.disc(pen, Vector { y: 3.0 }, 5.0, "#ffe6cf")
    ink.shape(pen, "M-11 1L0 -9L11 1Z", "#e2b866")
    pen.restore()
  }

  star = crossing.stars.next() else return
  point = arrow_to(camera, star, covers, weaver) else return
  draw_arrow(pen, point, camera.to_screen(star), gold.css())
  ink.sparkle(pen, point, 11.0, gold.css())
}

// Where the arrow to a place is drawn, if it needs one. A hint pushes her and the top row of arrows
// down to the same height, so there an arrow steps aside for her.
pub fn arrow_to(camera: Camera, place: Vector, covers: Covers, weaver: Frame) -> Vector? {
  point = try bearing(camera, place, covers)
  is_under_hint = covers.hint is not none and point.y < top_row(covers) + arrow_radius
  taken = weaver.inset(-arrow_radius)
  if is_under_hint and taken.has(point) {
    Vector { ..point, x: max(arrow_room, taken.corner.x) }
  } else {
    point
  }
}

// Where the line to a place meets a frame just inside the screen, which clears what covers it.
pub fn bearing(camera: Camera, place: Vector, covers: Covers) -> Vector? {
  if camera.shows(place, goal_reach) { return none }
  top = top_row(covers)
  half = Vector {
    x: max(1.0, camera.screen.x / 2.0 - arrow_margin_across),
    y: max(1.0, (camera.screen.y - arrow_margin_down - top) / 2.0),
  }

  middle = Vector { x: camera.screen.x / 2.0, y: top + half.y }
  way = camera.to_screen(place) - middle
  var point = middle + way / max(way.x.abs() / half.x, way.y.abs() / half.y)
  if covers.buttons is some(buttons) and point.y > buttons.corner.y - arrow_room {
    point.x = min(point.x, buttons.corner.x - arrow_room)
  }

  point
}

// How far down the screen the highest arrows are.
fn top_row(covers: Covers) -> F64 {
  lowest_words = covers.hint else covers.gauges
  max(arrow_margin_down, (lowest_words?.far_corner().y else 0.0) + arrow_room)
}

fn draw_arrow(pen: Pen, point: Vector, target: Vector, color: Str) {
  ink.disc(pen, point, arrow_radius, "rgb(9 13 44 / 0.7)")
  ink.ring(pen, point, arrow_radius, color, 1.2)
  pen.save()
  pen.translate(point.x, point.y)
  pen.rotate((target - point).angle())
  ink.shape(pen, "M20 -7L30 0L20 7Z", color)
  pen.restore()
}
