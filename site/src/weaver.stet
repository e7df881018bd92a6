// How the weaver runs, turns and leaps. Whether there's a bird under her is the crossing's concern.
import ./ticks
import ./vector { Vector, toward }

pub const top_speed = 190.0

// A bend is how far she turns, in radians, for each unit that she runs.
pub const tightest_bend = 1.0 / 95.0

const longest_leap = 250.0

// A sagging bird is a poor thing to push off from. Each unit of sag costs her this much.
const speed_lost_to_sag = 2.4
const leap_lost_to_sag = 1.8

// Where a leap begins and ends, as distances along her run, and the speed that she eases to in it.
pub data Leap { from: F64, to: F64, pace: F64 }

pub data Weaver {
  position: Vector,
  heading: F64,
  distance: F64 = 0.0,
  speed: F64 = 0.0,
  bend: F64 = 0.0,
  leap: Leap? = none,
}

pub fn Weaver.velocity(self) -> Vector { toward(@heading) * @speed }

fn pace_on(sag: F64) -> F64 { top_speed - sag * speed_lost_to_sag }

// One tick. `turn` runs from -1, hard counterclockwise, to 1. In the air she holds the curve that
// she left with.
pub fn Weaver.run(edit self, turn: F64, sag: F64) {
  if @leap is some(leap) {
    @speed = ticks.eased(@speed, leap.pace, 0.08)
  } else {
    @bend = ticks.eased(@bend, turn.clamp(-1.0, 1.0) * tightest_bend, 0.1)
    @speed = ticks.eased(@speed, pace_on(sag), 0.25)
  }

  stretch = @speed * ticks.length
  @position = @position + toward(@heading + @bend * stretch / 2.0) * stretch
  @heading += @bend * stretch
  @distance += stretch
  if @leap is some(leap) and @distance >= leap.to { @leap = none }
}

pub fn Weaver.spring(edit self, sag: F64) {
  to = @distance + longest_leap - sag * leap_lost_to_sag
  @leap = Leap { from: @distance, to, pace: pace_on(sag) }
}

// How far through her leap she is, from 0 to 1.
pub fn Weaver.leap_progress(self) -> F64? {
  leap = try @leap
  (@distance - leap.from) / (leap.to - leap.from)
}
