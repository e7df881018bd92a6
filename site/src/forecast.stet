// Where the magpies think she will step. They see where she is and which way she faces, but they're
// slow to believe in a new curve, so a steady one helps them and a sudden turn fools them.
import ./magpie { Foothold }
import ./ticks
import ./vector { toward }
import ./weaver { Weaver, tightest_bend }

pub const stride = 32.0
pub const strides_ahead = 19

const seconds_to_believe = 0.55

// They don't expect a curve to last for ever. This far ahead, they expect half of it.
const fading_distance = 420.0

// The bend that they believe she's following.
pub data Forecast { bend: F64 = 0.0 }

pub fn Forecast.watch(edit self, weaver: Weaver) {
  @bend = ticks.eased(@bend, weaver.bend, seconds_to_believe)
}

// From 0, when they've read her exactly, to 1, when they're as wrong as matters.
pub fn Forecast.doubt(self, weaver: Weaver) -> F64 {
  min(1.0, (weaver.bend - @bend).abs() / (0.7 * tightest_bend))
}

// Her next steps, nearest first.
pub fn Forecast.steps(self, weaver: Weaver) -> List<Foothold> {
  claim result.size == 19
  claim every i, step in result { step.number == next_number(weaver) + i }

  first = next_number(weaver)
  var steps = List<Foothold>(), place = weaver.position, heading = weaver.heading, ahead = 0.0
  for number in first..first + strides_ahead {
    stretch = distance_ahead(weaver, number) - ahead
    turn = stretch * @bend / (1.0 + (ahead / fading_distance).powi(2))
    place = place + toward(heading + turn / 2.0) * stretch
    heading += turn
    ahead += stretch
    steps.push(Foothold { number, place })
  }

  steps
}

// The first foothold that she hasn't passed.
pub fn next_number(weaver: Weaver) -> Int {
  (weaver.distance / stride).ceil().to_int_clamped(0, 1_000_000)
}

// How far she has to run to a foothold, which is negative once she has passed it.
pub fn distance_ahead(weaver: Weaver, number: Int) -> F64 { F64(number) * stride - weaver.distance }
