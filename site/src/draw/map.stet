// A small map of the whole night, in the bottom left corner.
import browser
import ../camera { Camera, Frame }
import ../crossing { Crossing }
import ../vector { Vector }
import ./ink { Pen, coral, gold, silver }

pub fn draw(pen: Pen, crossing: Crossing, screen: Vector) {
  width = min(screen.x * 0.3, screen.y * 0.27).clamp(60.0, 190.0)
  size = Vector { x: width, y: width * 0.66 }
  frame = Frame { corner: Vector { x: 14.0, y: screen.y - size.y - 14.0 }, size }
  night = crossing.night

  // The map widens to keep her on it, however far she strays.
  landmarks = night.stars + [night.start, night.herdsman, crossing.weaver.position]
  overview = camera.framing(landmarks, frame.inset(13.0), screen)

  pen.save()
  pen.begin_path()
  pen.round_rect(frame.corner.x, frame.corner.y, size.x, size.y, 10.0)
  pen.fill_style = "rgb(9 13 44 / 0.72)"
  pen.fill()
  pen.stroke_style = gold.css(alpha: 0.32)
  pen.line_width = 1
  pen.stroke()
  pen.clip()
  draw_landmarks(pen, crossing, overview)
  pen.restore()
}

fn draw_landmarks(pen: Pen, crossing: Crossing, overview: Camera) {
  for storm in crossing.night.storms {
    (from, to) = (overview.to_screen(storm.from), overview.to_screen(storm.to))
    match storm.shape {
      :cloud => ink.disc(pen, from, storm.radius * overview.zoom, "#493a80")
      :rift => ink.line(pen, [from, to], coral.css(alpha: 0.55), 2.0)
    }
  }

  route = [crossing.night.start] + crossing.night.stars + [crossing.night.herdsman]
  ink.line(pen, route.map(place => overview.to_screen(place)), gold.css(alpha: 0.25), 1.0)
  for step in crossing.steps {
    ink.disc(pen, overview.to_screen(step.place), 0.7, silver.css())
  }

  for star in crossing.stars.in_sky() {
    ink.sparkle(pen, overview.to_screen(star), 5.0, gold.css())
  }

  ink.disc(pen, overview.to_screen(crossing.night.herdsman), 3.5, "#86d0c0")
  ink.disc(pen, overview.to_screen(crossing.weaver.position), 3.2, "#ffd0d4")
}
