// The weaver, the herdsman and his ox, and the banks of cloud that they start on. Each is drawn
// with its feet at the origin.
import browser
import math { pi }
import ../crossing { Crossing }
import ../figure { Figure }
import ../forecast { stride }
import ../vector { Vector }
import ./ink { Pen, coral, gold, silver }

const skin = "#ffe6cf"
const hair = "#140f24"
const hair_sheen = "rgb(190 190 255 / 0.7)"
const silk = "#fff4ec"
const crimson = "#d8384f"

pub fn draw_weaver(pen: Pen, figure: Figure, crossing: Crossing, time: F64, lead: F64) {
  pen.save()
  pen.global_alpha = figure.opacity
  pen.translate(figure.velocity.x * lead, figure.velocity.y * lead)
  waist = figure.waist()
  if figure.is_on_thread {
    ink.line(pen, [waist, waist + Vector { y: -2500.0 }], coral.css(), 1.5)
  }

  ink.glow(pen, waist, 120.0, gold, 0.24)
  for strand, ribbon in figure.ribbons {
    draw_ribbon(
      pen,
      ribbon,
      if strand == 0 { coral.css(alpha: 0.9) } else { gold.css(alpha: 0.85) },
      time,
    )
  }

  is_striding = crossing.phase == :running and crossing.weaver.leap is none
  swing = if is_striding {
    (crossing.weaver.distance / stride * pi).sin()
  } else if crossing.phase == :running {
    1.3
  } else {
    0.15
  }

  pen.translate(figure.feet.x, figure.feet.y - if is_striding { swing.abs() * 3.0 } else { 0.0 })

  // She narrows as she turns round, but never so far that she disappears.
  pen.scale((0.6 + 0.4 * figure.facing.abs()).copysign(figure.facing), 1)
  pen.rotate(figure.lean)
  draw_body(pen, swing, min(1.0, figure.velocity.length() / 190.0), time)
  draw_head(pen)
  pen.restore()
}

// A ribbon twists as it flies, so it's drawn wide in some places and thin in others.
fn draw_ribbon(pen: Pen, links: [Vector], color: Str, time: F64) {
  for i in 1..links.size {
    width = 0.8 + 3.6 * (F64(i) * 0.3 - time * 3.0).sin().abs() * (1.0 - F64(i) / 34.0)
    ink.line(pen, links[i - 1..i + 1], color, width)
  }
}

// `swing` is how far apart her feet are, and `wind` is how hard her robe streams behind her.
fn draw_body(pen: Pen, swing: F64, wind: F64, time: F64) {
  for side in [-1.0, 1.0] {
    x = side * swing * 12.0
    ink.stroke(pen, "M0 -26L{x} -4", "#f3cfc6", 4.0)
    ink.stroke(pen, "M{x - 1.0} -2L{x + 5.0} -1.5", crimson, 3.2)
  }

  ripple = (time * 13.0).sin() * 2.5 * wind
  (front, back, hem) = (10.0 + swing.abs() * 4.0, -15.0 - wind * 19.0, -3.0 - wind * 9.0 + ripple)
  ink.shape(pen, "M5 -46Q9 -26 {front} -7Q-4 {-2.0 - ripple} {back} {hem}Q-10 -22 -5 -46Z", silk)
  ink.shape(
    pen,
    "M5 -46Q8 -34 9 -22Q-4 {-15.0 + ripple} {back * 0.7} {hem - 13.0}Q-8 -32 -5 -46Z",
    "#f7a8b0",
  )
  ink.shape(pen, "M4 -62Q8 -54 5 -45L-5 -45Q-7 -56 -2 -62Z", silk)
  ink.stroke(pen, "M-5 -45L5 -45", crimson, 3.6)
  ink.stroke(pen, "M3 -44Q2 -33 {-wind * 9.0} {-20.0 + ripple}", crimson, 1.6)

  reach = 19.0 + swing * 2.0
  ink.disc(pen, Vector { x: reach + 2.0, y: -54.0 }, 2.2, skin)
  ink.shape(
    pen,
    "M-1 -61Q8 -56 {reach} -57Q{reach + 1.0} -44 {reach - 6.0 - wind * 5.0} {-36.0 + ripple}Q4 -46 -2 -54Z",
    "#ffe2dc",
  )
  ink.stroke(
    pen,
    "M{reach} -57Q{reach + 1.0} -44 {reach - 6.0 - wind * 5.0} {-36.0 + ripple}",
    crimson,
    1.3,
  )
}

fn draw_head(pen: Pen) {
  locks = "M7 -72Q5 -79 -2 -77Q-8 -74 -6 -66Q-8 -58 -13 -53Q-3 -56 0 -66Q1 -71 7 -72Z"
  ink.disc(pen, Vector { x: 2.0, y: -68.5 }, 5.8, skin)
  ink.stroke(pen, locks, hair_sheen, 1.2)
  for loop_of_hair in [Vector { x: -4.5, y: -81.0 }, Vector { x: 2.0, y: -82.5 }] {
    ink.ring(pen, loop_of_hair, 3.4, hair_sheen, 4.0)
    ink.ring(pen, loop_of_hair, 3.4, hair, 2.9)
  }

  ink.shape(pen, locks, hair)
  ink.stroke(pen, "M-9 -79L4 -76.5", gold.css(), 1.3)
  ink.disc(pen, Vector { x: 5.0, y: -69.0 }, 0.7, hair)
}

pub fn draw_herdsman(pen: Pen, feet: Vector, time: F64) {
  pen.save()
  pen.translate(feet.x, feet.y)
  draw_bank(pen, Vector { x: 40.0 })
  ink.glow(pen, Vector { y: -46.0 }, 170.0, gold, 0.3 + (time * 2.0).sin() * 0.04)
  draw_ox(pen, time)
  ink.stroke(pen, "M-3 -24L-5 -2L-10 -1M4 -24L5 -2L1 -1", "#27305c", 5.0)
  ink.shape(pen, "M-5 -65Q-10 -44 -12 -19Q0 -15 12 -19Q10 -46 6 -65Z", "#5fb3a6")
  ink.stroke(pen, "M-8 -43L8 -43", "#f1d9a0", 3.2)
  ink.disc(pen, Vector { x: -15.0, y: -54.0 }, 2.4, skin)
  ink.shape(pen, "M2 -64Q-6 -58 -13 -57L-12 -45Q-2 -48 4 -56Z", "#86d0c0")
  ink.disc(pen, Vector { x: -1.0, y: -71.0 }, 6.0, skin)
  ink.shape(pen, "M0 -77Q8 -74 5 -65Q1 -68 0 -77Z", hair)
  ink.disc(pen, Vector { x: -4.2, y: -71.0 }, 0.7, hair)
  ink.shape(pen, "M-16 -76Q-6 -81 1 -89Q7 -79 16 -72Q0 -73 -16 -76Z", "#e2b866")
  pen.restore()
}

fn draw_ox(pen: Pen, time: F64) {
  hide = "#8a6a62"
  pen.save()
  pen.translate(78, 0)
  ink.stroke(pen, "M-15 -20L-13 -2M22 -20L19 -2", "#5f4850", 7.0)
  ink.stroke(pen, "M35 -42Q43 -34 {41.0 + (time * 2.2).sin() * 4.0} -16", hide, 2.2)
  ink.shape(pen, "M-32 -44Q-20 -56 -6 -50Q14 -47 28 -49Q41 -45 35 -22Q4 -10 -24 -20Z", hide)
  ink.stroke(pen, "M-21 -24L-22 -2M30 -26L31 -2", hide, 7.5)
  ink.shape(pen, "M-26 -48Q-38 -54 -44 -44L-52 -31Q-49 -24 -42 -27Q-30 -30 -25 -36Z", "#9d7b6e")
  ink.stroke(pen, "M-35 -50Q-20 -56 -26 -66M-39 -49Q-50 -56 -44 -65", "#f3e7cf", 3.0)
  ink.disc(pen, Vector { x: -40.0, y: -41.0 }, 1.2, hair)
  ink.shape(pen, "M-7 -50.5Q5 -48 16 -48.5L15 -31L-7 -32Z", crimson)
  pen.restore()
}

// Her bank is behind her first step.
pub fn draw_home_bank(pen: Pen, start: Vector, heading: F64) {
  pen.save()
  pen.translate(start.x, start.y)
  pen.scale((1.0).copysign(-heading.cos()), 1)
  draw_bank(pen, Vector { x: 85.0 })
  pen.restore()
}

// A lucky cloud, with a flat top at `top` and curls along its underside.
fn draw_bank(pen: Pen, top: Vector) {
  pen.save()
  pen.translate(top.x, top.y)
  ink.glow(pen, Vector { y: 20.0 }, 220.0, silver, 0.16)
  wash = pen.create_linear_gradient(0, 0, 0, 60)
  wash.add_color_stop(0, "#e6e6fb")
  wash.add_color_stop(1, "#8e92d6")
  pen.fill_style = wash
  pen.fill(
    Path2D(
      "M-96 -1H104C136 -1 136 34 108 34C128 44 150 40 170 32C150 58 104 58 78 46C64 68 22 68 8 50C-10 66 -52 62 -58 40C-84 50 -104 40 -104 30C-126 26 -122 -1 -96 -1Z"
    )
  )
  curls =
    "M8 50C-4 30 16 14 32 22C44 30 34 44 25 37M-58 40C-62 20 -40 12 -30 22C-24 30 -34 38 -40 31"
      + "M108 34C86 36 78 18 92 13C102 11 106 21 99 23M-104 30C-86 32 -80 16 -92 13"
  ink.stroke(pen, curls, "#7378c4", 2.0)
  pen.restore()
}
