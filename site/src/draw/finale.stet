// The constellation. It's drawn in the screen's units, so its stars keep their size as the camera
// pulls back.
import browser
import ../camera { Camera }
import ../constellation { Constellation }
import ../vector { Vector }
import ./ink { Pen, gold, noise, silver }

// `share_lit` runs from 0 to 1, as the light travels from her first step to her last.
pub fn draw(pen: Pen, figure: Constellation, camera: Camera, share_lit: F64, time: F64) {
  // Once the light has gone all the way, every star is drawn.
  claim if share_lit == 1.0 and figure.stars.size <= 1_000_000 {
    every star in figure.stars { is_drawn(camera.to_screen(star)) }
  }

  points = figure.stars.map(star => camera.to_screen(star))
  front = share_lit * F64(points.size + 12)
  size = (camera.screen.length() / 1400.0).clamp(0.65, 1.3)
  draw_weave(pen, figure, points, share_lit.powi(4))
  for line in figure.lines {
    share = ((front - F64(line.from)) / F64(line.to - line.from)).clamp(0.0, 1.0)
    if share > 0.0 {
      draw_line(pen, points[line.from], points[line.from].blend(points[line.to], share))
    }
  }

  for i, point in points {
    age = front - F64(i)
    if age <= 0.0 { break }

    // A star flares as it lights, and then settles to a twinkle.
    flare = max(0.0, 1.0 - age / 12.0) * 1.6
    shine = size * (1.0 + flare + 0.15 * (time * 2.3 + F64(i) * 1.7).sin())
    if figure.is_bright(i) {
      draw_bright_star(pen, point, shine * (0.85 + noise(i, 5) * 0.5))
    } else {
      draw_faint_star(pen, point, shine * (0.7 + noise(i, 6).powi(3) * 0.9))
    }
  }
}

spec fn is_drawn(point: Vector) -> Bool {
  draw_bright_star(point: point) called or draw_faint_star(point: point) called
}

// A veil across each corner gives the figure a body.
fn draw_weave(pen: Pen, figure: Constellation, points: [Vector], strength: F64) {
  for i in 1..figure.lines.size {
    (before, after) = (figure.lines[i - 1], figure.lines[i])
    if before.to != after.from { continue }
    corner = [points[after.to], points[before.from], points[before.to]]
    ink.line(pen, corner, gold.css(alpha: 0.22 * strength), 0.8)
    pen.fill_style = silver.css(alpha: 0.07 * strength)
    pen.fill()
  }
}

fn draw_line(pen: Pen, from: Vector, to: Vector) {
  ink.line(pen, [from, to], gold.css(alpha: 0.1), 6.0)
  ink.line(pen, [from, to], gold.css(alpha: 0.75), 1.2)
}

fn draw_bright_star(pen: Pen, point: Vector, size: F64) {
  ink.glow(pen, point, 36.0 * size, gold, 0.6)
  ink.sparkle(pen, point, 14.0 * size, "#fffaea")
}

fn draw_faint_star(pen: Pen, point: Vector, size: F64) {
  ink.glow(pen, point, 10.0 * size, silver, 0.5)
  ink.disc(pen, point, 1.6 * size, "#ffffff")
}
