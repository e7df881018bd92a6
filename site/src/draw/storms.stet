// Thunderclouds, and the rifts that the Queen of Heaven's hairpin has scratched in the sky. Each
// is drawn to the edge of where the birds won't go.
import browser
import math { pi, tau }
import ../camera { Camera }
import ../night { Storm }
import ../vector { Vector, toward }
import ./ink { Color, Pen, coral, noise, silver }

const lightning = Color { red: 206.0, green: 168.0, blue: 255.0 }

pub fn draw(pen: Pen, storms: [Storm], camera: Camera, time: F64) {
  for seed, storm in storms {
    match storm.shape {
      :cloud => if camera.shows(storm.from, storm.radius * 1.5) {
        draw_cloud(pen, storm, seed, time)
      }
      :rift => draw_rift(pen, storm, seed, time)
    }
  }
}

fn draw_cloud(pen: Pen, cloud: Storm, seed: Int, time: F64) {
  (center, radius) = (cloud.from, cloud.radius)
  ink.glow(pen, center, radius * 1.7, lightning, 0.3)
  for layer, count in [13, 8, 3] {
    distance = radius * (0.76 - F64(layer) * 0.3)
    for i in 0..count {
      spin = time * (if layer == 1 { -0.09 } else { 0.06 })
      angle = F64(i) / F64(count) * tau + spin + F64(seed + layer)
      size = radius * (0.23 + F64(layer) * 0.035 + noise(i, seed + layer) * 0.06)
      draw_billow(pen, center + toward(angle) * distance, size, angle, layer)
    }
  }

  flicker = (time * 1.3 + F64(seed) * 2.0).sin().powi(8)
  ink.glow(pen, center, radius, lightning, flicker * 0.45)
  pen.save()
  pen.translate(center.x, center.y)
  pen.scale(radius / 75.0, radius / 75.0)
  fork = "M9 -44L-5 -16L5 -11L-9 14L0 17L-7 44M5 -11L19 2L15 9L27 24M-5 -16L-20 -6L-27 10"
  ink.stroke(pen, fork, silver.css(alpha: 0.12 + flicker * 0.88), 1.1)
  pen.restore()
}

fn draw_billow(pen: Pen, center: Vector, size: F64, angle: F64, layer: Int) {
  edge = lightning.css(alpha: 0.5 - F64(layer) * 0.13)
  ink.disc(pen, center, size, ["#2a2150", "#201941", "#171132"][layer])
  pen.save()
  pen.translate(center.x, center.y)
  pen.rotate(angle)
  pen.scale(size / 40.0, size / 40.0)
  ink.stroke(
    pen,
    "M-14 -37A40 40 0 1 1 0 40C-22 38 -28 8 -10 -6C6 -16 24 -2 17 13C12 22 -2 20 -1 10",
    edge,
    1.7,
  )
  pen.restore()
}

fn draw_rift(pen: Pen, rift: Storm, seed: Int, time: F64) {
  outline = torn_edge(rift.from, rift.to, rift.radius, seed)
    + torn_edge(rift.to, rift.from, rift.radius, seed + 9)
  heat = 0.8 + (time * 2.4).sin() * 0.2
  ink.line(pen, outline, coral.css(alpha: 0.07 * heat), 54.0)
  pen.stroke_style = coral.css(alpha: 0.14 * heat)
  pen.line_width = 20
  pen.stroke()
  pen.fill_style = "rgb(26 3 22 / 0.88)"
  pen.fill()
  pen.stroke_style = "#ffb199"
  pen.line_width = 1.8
  pen.stroke()

  // Fainter scratches run down the inside.
  for share in [0.6, 0.25] {
    inner = torn_edge(rift.from, rift.to, rift.radius * share, seed + 3)
      + torn_edge(rift.to, rift.from, rift.radius * share, seed + 5)
    ink.line(pen, inner, coral.css(alpha: share * 0.6 * heat), 1.0)
  }
}

// One side of a rift, which narrows to a point past each end.
fn torn_edge(from: Vector, to: Vector, radius: F64, seed: Int) -> List<Vector> {
  way = (to - from).with_length(radius)
  side = toward(way.angle() + pi / 2.0)
  count = (from.distance_to(to) / 21.0).to_int_clamped(1, 200)
  var edge: List<Vector> = [from - way * 2.6]
  for i in 0..=count {
    edge.push(
      from.blend(to, F64(i) / F64(count))
        + side * (radius * (0.62 + F64(i % 2) * 0.2 + noise(i, seed) * 0.22))
    )
  }

  edge.push(to + way * 2.6)
  edge
}
