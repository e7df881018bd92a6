// The flock. Each bird is drawn facing right with its back at the origin, where she steps.
import browser
import ../flock { Flock }
import ../magpie { Magpie }
import ../vector { Vector, toward }
import ./ink { Color, Pen, coral, silver }

const feathers = "#0a0d1f"
const white = "#f2f4ff"
const rim = "rgb(150 180 255 / 0.6)"

// The sheen on a bird's wings and tail dulls as it tires.
const fresh_sheen = Color { red: 40.0, green: 116.0, blue: 196.0 }
const tired_sheen = Color { red: 128.0, green: 96.0, blue: 112.0 }

// Parsing an outline is slow, so the whole flock shares one of each.
data Outlines {
  body: Path2D,
  belly: Path2D,
  tail: Path2D,
  quill: Path2D,
  wing: Path2D,
  wing_tip: Path2D,
}

fn Outlines.new() -> Outlines {
  Outlines {
    body: Path2D("M21 2L16 0Q13 -4 8 -1Q0 -2 -12 4Q-6 13 4 12Q12 11 16 4Z"),
    belly: Path2D("M6 5Q0 3 -8 7Q-3 13 5 11Z"),
    tail: Path2D("M2 -2L-24 -3Q-30 0 -24 2.5L2 2.5Z"),
    quill: Path2D("M0 0L-19 0"),
    wing: Path2D("M6 0Q10 -13 2 -21Q-5 -28 -16 -30Q-13 -24 -14 -21Q-10 -12 -8 0Z"),
    wing_tip: Path2D("M2 -19Q-5 -26 -14 -28Q-11 -23 -12 -20Q-11 -17 -10 -15Q-4 -15 2 -19Z"),
  }
}

// `lead` is how many seconds the picture is ahead of the last tick.
pub fn draw(pen: Pen, flock: Flock, heading: F64, time: F64, lead: F64) {
  // All forty are drawn, whatever they're doing.
  claim every bird in flock.birds { is_drawn(bird, lead) }

  outlines = Outlines()

  // The bridge is drawn last, so that birds racing past never hide it.
  draw_group(pen, outlines, flock, heading, time, lead, false)
  draw_group(pen, outlines, flock, heading, time, lead, true)
}

// Draws either the birds that make up the bridge, or all the others.
fn draw_group(
  pen: Pen,
  outlines: Outlines,
  flock: Flock,
  heading: F64,
  time: F64,
  lead: F64,
  is_bridge: Bool,
) {
  claim every bird in flock.birds { bird.is_in_place() != is_bridge or is_drawn(bird, lead) }

  for id, bird in flock.birds {
    if bird.is_in_place() != is_bridge { continue }
    place = drawn_place(bird, lead)
    if is_bridge { ink.glow(pen, place + Vector { y: 6.0 }, 42.0, silver, 0.2) }
    if not is_bridge { draw_wake(pen, place, bird.velocity) }
    draw_bird(pen, outlines, bird, place, facing(flock, bird, heading), time + F64(id) * 0.37)
    if bird.ticks_dazed > 0 { draw_puzzlement(pen, place) }
  }
}

spec fn is_drawn(bird: Magpie, lead: F64) -> Bool {
  draw_bird(place: drawn_place(bird, lead)) called
}

pub fn drawn_place(bird: Magpie, lead: F64) -> Vector {
  bird.position + bird.velocity * lead + Vector { y: bird.sag }
}

// A bird in flight faces the way it's going, and turns along the bridge as it settles.
fn facing(flock: Flock, bird: Magpie, heading: F64) -> Vector {
  foothold = bird.foothold else return bird.velocity + toward(heading) * 40.0
  along = match flock.birds.first_where(other => other.number() == foothold.number + 1)?.foothold {
    some(next) => (next.place - foothold.place).with_length(1.0)
    none => toward(heading)
  }

  level = Vector { x: along.x + (0.5).copysign(along.x), y: along.y }
  if bird.is_in_place() { level } else { level * 70.0 + bird.velocity }
}

fn draw_wake(pen: Pen, place: Vector, velocity: Vector) {
  if velocity.length() < 380.0 { return }
  middle = place + Vector { y: 4.0 }
  ink.line(pen, [middle - velocity * 0.06, middle - velocity * 0.17], silver.css(alpha: 0.13), 1.5)
}

fn draw_bird(pen: Pen, outlines: Outlines, bird: Magpie, place: Vector, way: Vector, time: F64) {
  tiredness = 1.0 - bird.strength
  sheen = fresh_sheen.blend(tired_sheen, (tiredness * 1.7 - 0.4).clamp(0.0, 1.0))
  size = if bird.is_in_place() { 0.92 } else { 0.8 }

  // A bird in the bridge keeps its wings low, out of her way, and labors more as it tires.
  lift = if bird.is_in_place() {
    -0.2 + (0.5 + tiredness * 0.35) * (time * 11.0).sin()
  } else {
    0.15 + 0.85 * (time * 21.0).sin()
  }

  pen.save()
  pen.translate(place.x, place.y)
  pen.scale(size.copysign(way.x), size)
  pen.rotate(way.y.atan2(way.x.abs()))
  draw_wing(pen, outlines, 4.0, lift * 0.8 + 0.15, (sheen * 0.55).css())
  draw_tail(pen, outlines, -bird.sag * 0.03 + (time * 7.0).sin() * 0.06, sheen.css())
  ink.stroke_path(pen, outlines.body, rim, 1.6)
  ink.fill_path(pen, outlines.body, feathers)
  ink.fill_path(pen, outlines.belly, white)
  ink.disc(pen, Vector { x: 13.0, y: 0.8 }, 0.9, white)
  draw_wing(pen, outlines, 0.0, lift, sheen.css())
  pen.restore()
}

fn draw_tail(pen: Pen, outlines: Outlines, angle: F64, color: Str) {
  pen.save()
  pen.translate(-10, 5)
  pen.rotate(angle)
  ink.fill_path(pen, outlines.tail, color)
  ink.stroke_path(pen, outlines.quill, feathers, 1.6)
  pen.restore()
}

// `lift` is 1 when the wing is straight up, and -1 when it's straight down.
fn draw_wing(pen: Pen, outlines: Outlines, x: F64, lift: F64, color: Str) {
  pen.save()
  pen.translate(x, 3)
  pen.scale(1, lift)
  ink.fill_path(pen, outlines.wing, color)
  ink.fill_path(pen, outlines.wing_tip, white)
  ink.stroke_path(pen, outlines.wing, feathers, 1.0)
  pen.restore()
}

fn draw_puzzlement(pen: Pen, place: Vector) {
  pen.font = "bold 19px Georgia, serif"
  pen.text_align = :center
  pen.fill_style = coral.css()
  pen.fill_text("?", place.x + 8.0, place.y - 16.0)
}

test "a sagging bird is drawn below its foothold" {
  bird = Magpie { position: Vector { x: 5.0, y: 9.0 }, sag: 20.0 }
  expect drawn_place(bird, 0.01) == Vector { x: 5.0, y: 29.0 }
}
