// A star that she carries along, and where it and its bearers fly. The flock says who bears it.
import math { pi, tau }
import ./ticks
import ./vector { Vector, toward }
import ./weaver { Weaver }

// This is quicker than she runs, and slower than the most tired bird.
const top_speed = 300.0

pub const ring_radius = 190.0

pub data Lantern { position: Vector, velocity: Vector = Vector {} }

// One tick.
pub fn Lantern.follow(edit self, spot: Vector) {
  @velocity = @velocity.blend(((spot - @position) * 4.0).limited_to(top_speed), 10.0 * ticks.length)
  @position = @position + @velocity * ticks.length
}

// The bearers fan out above their lantern. `seat` counts them from the left.
pub fn Lantern.spot_of_bearer(self, seat: Int, bearers: Int) -> Vector {
  across = (F64(seat) + 0.5) / F64(bearers) - 0.5
  cord = 28.0 + F64(bearers) * 2.5 + if seat % 2 == 1 { 16.0 } else { 0.0 }
  @position + toward(across * 2.4 - pi / 2.0) * cord
}

// The lanterns go in two files, which leave the bridge between them in plain sight.
pub fn spot_beside(weaver: Weaver, number: Int, bearers: Int) -> Vector {
  along = 190.0 - F64(number / 2) * (36.0 + F64(bearers) * 11.0)
  across = if number % 2 == 0 { -125.0 } else { 125.0 }
  weaver.position + toward(weaver.heading) * along + toward(weaver.heading + pi / 2.0) * across
}

pub fn spot_round(lovers: Vector, number: Int, count: Int, seconds: F64) -> Vector {
  lovers + toward(F64(number) / F64(count) * tau + seconds * 0.5) * ring_radius
}
