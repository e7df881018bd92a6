// Her lanterns, each hanging by a cord from every bird that bears it.
import browser
import ../flock { Flock }
import ../vector { Vector }
import ./ink { Color, Pen, gold, jade }
import ./magpies

const flame = Color { red: 255.0, green: 160.0, blue: 80.0 }

// `lead` is how many seconds the picture is ahead of the last tick.
pub fn draw(pen: Pen, flock: Flock, time: F64, lead: F64) {
  for number, lantern in flock.lanterns {
    place = lantern.position + lantern.velocity * lead
    ink.glow(pen, place, 80.0, flame, 0.5 + 0.06 * (time * 5.0 + F64(number)).sin())
    for bird in flock.birds {
      if bird.lantern != number { continue }
      claws = magpies.drawn_place(bird, lead) + Vector { y: 8.0 }
      ink.line(pen, [claws, place - Vector { y: 15.0 }], jade.css(alpha: 0.7), 1.1)
    }

    draw_lantern(pen, place, lantern.velocity.x * 0.001 + (time * 3.0 + F64(number)).sin() * 0.08)
  }
}

fn draw_lantern(pen: Pen, place: Vector, swing: F64) {
  pen.save()
  pen.translate(place.x, place.y)
  pen.rotate(swing)
  ink.shape(pen, "M-7 -13C-21 -10 -21 10 -7 13H7C21 10 21 -10 7 -13Z", "#f2643c")
  ink.shape(pen, "M-3 -13C-12 -8 -12 8 -3 13H3C12 8 12 -8 3 -13Z", flame.css())
  ink.stroke(pen, "M-7 -14H7M-7 14H7M0 15V26", gold.css(), 2.6)
  ink.sparkle(pen, Vector {}, 11.0, "#fff6dc")
  pen.restore()
}
