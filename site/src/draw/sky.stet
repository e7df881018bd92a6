// Everything behind the crossing: the night, the river of stars, the moon and the hills far below.
import browser
import random
import ../camera { Camera }
import ../vector { Vector }
import ./ink { Color, Pen, gold, noise, silver }

const river_size = 1600.0

const zenith = Color { red: 9.0, green: 13.0, blue: 44.0 }
const horizon = Color { red: 42.0, green: 50.0, blue: 112.0 }
const dawn_zenith = Color { red: 62.0, green: 72.0, blue: 138.0 }
const dawn_horizon = Color { red: 244.0, green: 158.0, blue: 128.0 }

const mists = [
  Color { red: 96.0, green: 132.0, blue: 255.0 },
  Color { red: 170.0, green: 120.0, blue: 235.0 },
  Color { red: 96.0, green: 196.0, blue: 226.0 },
  Color { red: 226.0, green: 216.0, blue: 255.0 },
]

// The river has thousands of stars, so it's painted once, on a canvas of its own.
pub fn paint_river() -> HTMLCanvasElement {
  river = document.create_element("canvas")
  river.width = river_size
  river.height = river_size
  pen = river.get_context("2d") else return river
  var dice = random.new(77)
  for i in 0..190 {
    ink.glow(pen, in_river(edit dice, 85.0), 70.0 + dice.float() * 190.0, mists[i % 4], 0.075)
  }

  for _ in 0..70 {
    ink.glow(pen, in_river(edit dice, 22.0), 25.0 + dice.float() * 60.0, zenith, 0.1)
  }

  // So many faint layers add up the browser's dithering into a grid, which a blur takes out.
  pen.save()
  pen.filter = "blur(4px)"
  pen.global_composite_operation = :copy_value
  pen.draw_image(river, 0, 0)
  pen.restore()

  for i in 0..6500 {
    place = in_river(edit dice, if i % 3 == 0 { 700.0 } else { 115.0 })
    color = if i % 7 == 0 { gold } else { silver }
    ink.disc(
      pen,
      place,
      0.35 + dice.float().powi(5) * 0.9,
      color.css(alpha: 0.2 + dice.float() * 0.6),
    )
  }

  river
}

fn in_river(edit dice: random.Rng, spread: F64) -> Vector {
  along = dice.float()
  middle = 1.12 - along * 1.1 + (along * 7.0).sin() * 0.05
  Vector { x: middle * river_size + dice.normal() * spread * 1.3, y: along * river_size }
}

// `dawn` runs from 0 in the deep of night to 1 at sunrise.
pub fn draw(pen: Pen, river: HTMLCanvasElement, camera: Camera, dawn: F64, time: F64) {
  screen = camera.screen
  air = pen.create_linear_gradient(0, 0, 0, screen.y)
  air.add_color_stop(0, zenith.blend(dawn_zenith, dawn).css())
  air.add_color_stop(1, horizon.blend(dawn_horizon, dawn).css())
  pen.fill_style = air
  pen.fill_rect(0, 0, screen.x, screen.y)

  pen.global_alpha = 1.0 - dawn * 0.75
  side = max(screen.x, screen.y) * 1.25
  corner = (screen - Vector { x: side, y: side }) / 2.0 - far_shift(camera) * (side * 0.09)
  pen.draw_image(river, corner.x, corner.y, side, side)
  draw_drifting_stars(pen, camera, time)
  pen.global_alpha = 1.0

  draw_moon(pen, camera)
  for ridge in 0..3 { draw_ridge(pen, camera, ridge, dawn) }
}

// Far things move a little as she travels, and never by more than 1, however far she goes.
fn far_shift(camera: Camera) -> Vector {
  Vector { x: ((camera.center.x - 1500.0) / 3000.0).tanh(), y: (camera.center.y / 3000.0).tanh() }
}

// These are near enough to slide past as she runs, and they flow slowly down the river.
fn draw_drifting_stars(pen: Pen, camera: Camera, time: F64) {
  flow = Vector { x: -16.0, y: 14.0 } * time
  for i in 0..130 {
    nearness = 0.12 + noise(i, 1).powi(2) * 0.55
    shift = (flow - camera.center) * nearness
    place = Vector {
      x: (noise(i, 2) * camera.screen.x + shift.x).floor_mod(camera.screen.x),
      y: (noise(i, 3) * camera.screen.y + shift.y).floor_mod(camera.screen.y),
    }

    twinkle = 0.45 + 0.25 * (time * (1.0 + noise(i, 4) * 2.0) + F64(i)).sin()
    ink.disc(pen, place, 0.5 + nearness * 1.5, silver.css(alpha: twinkle))
  }
}

fn draw_moon(pen: Pen, camera: Camera) {
  screen = camera.screen
  center = Vector { x: screen.x * 0.87, y: screen.y * 0.2 } - far_shift(camera) * 20.0
  size = min(screen.x, screen.y) / 720.0
  pen.save()
  pen.translate(center.x, center.y)
  pen.scale(size, size)
  ink.glow(pen, Vector {}, 150.0, silver, 0.2)
  pen.rotate(0.5)
  ink.disc(pen, Vector {}, 26.0, silver.css(alpha: 0.06))
  ink.shape(pen, "M0 -26A26 26 0 0 1 0 26A13 26 0 0 0 0 -26", "#f6efd9")
  pen.restore()
}

// Each ridge fades into mist at its foot, as in an ink painting. Ridge 0 is the furthest.
fn draw_ridge(pen: Pen, camera: Camera, ridge: Int, dawn: F64) {
  screen = camera.screen
  nearness = F64(ridge + 1)
  height = min(screen.y * 0.2, 170.0) * (1.2 - nearness * 0.2)
  foot = screen.y + nearness * (4.0 - far_shift(camera).y * 14.0)
  mist = horizon.blend(dawn_horizon, dawn)
  wash = pen.create_linear_gradient(0, foot - height, 0, foot)
  wash.add_color_stop(0, mist.blend(zenith, 0.2 + nearness * 0.24).css())
  wash.add_color_stop(1, mist.blend(zenith, nearness * nearness * 0.07).css())
  pen.fill_style = wash
  pen.begin_path()
  pen.move_to(0, screen.y)
  for x in 0..screen.x.to_int_clamped(0, 10_000) + 6 by 6 {
    along = (F64(x) + camera.center.x * 0.03 * nearness) / (90.0 + nearness * 25.0) + nearness * 9.0
    pen.line_to(x, foot - height * skyline(along))
  }

  pen.line_to(screen.x, screen.y)
  pen.fill()
}

fn skyline(along: F64) -> F64 {
  peaks = (1.0 - along.sin().abs() * 0.5 - (along * 2.3 + 1.0).sin().abs() * 0.25).powi(2)
  0.25 + peaks * (0.6 + 0.25 * (along * 0.37).sin()) + (along * 9.0).sin() * 0.015
}
