// One magpie: how it flies, tires and sags. The flock decides where it goes.
import ./ticks
import ./vector { Vector }

const slowest_dash = 360.0
const fastest_dash = 680.0
const braking = 1500.0
const settling_seconds = 0.2
const deepest_sag = 34.0

// Strength runs from 0 to 1. These are what a second of each kind of work costs.
const dashing_cost = 0.045
const hovering_cost = 0.012
const carrying_cost = 0.3

// A free bird wins back this share of what it has lost in each second.
const recovery = 0.15

// Footholds are numbered by the stride at which she's expected on them.
pub data Foothold { number: Int, place: Vector }

// A magpie has room for just one foothold, so it can never be assigned to two.
pub data Magpie {
  position: Vector,
  velocity: Vector = Vector {},
  foothold: Foothold? = none,
  // The lantern that it bears in place of a foothold. Lanterns are numbered from her oldest.
  lantern: Int? = none,
  ticks_to_arrive: Int = 0,
  // Whether she has stood on it at this foothold.
  has_carried: Bool = false,
  ticks_dazed: Int = 0,
  strength: F64 = 1.0,
  sag: F64 = 0.0,
}

pub fn Magpie.is_free(self) -> Bool { @foothold is none and @lantern is none }
pub fn Magpie.is_bearer(self) -> Bool { @lantern is not none }
pub fn Magpie.is_in_place(self) -> Bool { @foothold is not none and @ticks_to_arrive == 0 }
pub fn Magpie.number(self) -> Int? { @foothold?.number }

fn Magpie.dash_speed(self) -> F64 { slowest_dash + (fastest_dash - slowest_dash) * @strength }

// The nearest bird isn't always the quickest, since it may be tired, dazed or flying the wrong way.
pub fn Magpie.ticks_to_reach(self, place: Vector) -> Int {
  way = place - @position
  speed_away = max(0.0, -@velocity.along(way.with_length(1.0)))
  seconds = way.length() / @dash_speed() + speed_away / braking + settling_seconds
  @ticks_dazed + max(1, ticks.covering(seconds))
}

pub fn Magpie.tire(edit self, cost: F64) { @strength = (@strength - cost).clamp(0.0, 1.0) }

pub fn Magpie.leave_foothold(edit self) {
  @foothold = none
  @ticks_to_arrive = 0
  @has_carried = false
}

// How far the bird sinks under her weight.
pub fn Magpie.sag_underfoot(self) -> F64 {
  tiredness = 1.0 - @strength
  deepest_sag * (0.08 + 0.92 * tiredness * tiredness)
}

// One tick with the weaver on its back.
pub fn Magpie.carry(edit self) {
  @has_carried = true
  @velocity = Vector {}
  @tire(carrying_cost * ticks.length)
  @sag = ticks.eased(@sag, @sag_underfoot(), 0.05)
}

// One tick without her. A free bird makes for `meeting_point`, to wait there for a foothold.
pub fn Magpie.fly(edit self, meeting_point: Vector) {
  @sag = ticks.eased(@sag, if @is_in_place() { @sag_underfoot() * 0.3 } else { 0.0 }, 0.3)
  @ticks_dazed = max(0, @ticks_dazed - 1)
  match @foothold?.place {
    none => @glide_toward(meeting_point)
    some(place) if @ticks_to_arrive > 1 => @dash_toward(place)
    some(place) => @hover_at(place)
  }
}

// One tick under a lantern that's moving at `pace`. A bearer neither tires nor rests.
pub fn Magpie.bear(edit self, spot: Vector, pace: Vector) {
  @sag = ticks.eased(@sag, 0.0, 0.3)
  @ticks_dazed = max(0, @ticks_dazed - 1)
  wanted = (pace + (spot - @position) * 5.0).limited_to(@dash_speed())
  @velocity = @velocity.blend(wanted, 12.0 * ticks.length)
  @position = @position + @velocity * ticks.length
}

fn Magpie.glide_toward(edit self, place: Vector) {
  cruise = if @ticks_dazed > 0 { 0.0 } else { @dash_speed() * 0.62 }
  wanted = ((place - @position) * 2.5).limited_to(cruise)
  @velocity = @velocity.blend(wanted, 2.6 * ticks.length)
  @position = @position + @velocity * ticks.length
  @tire(-recovery * (1.0 - @strength) * ticks.length)
}

// The bird follows the cubic curve that starts with its present velocity and comes to rest on
// `place` when its time is up. So it arrives when it said it would, even if the place drifts.
fn Magpie.dash_toward(edit self, place: Vector) {
  share = 1.0 / F64(@ticks_to_arrive)
  rest = 1.0 - share
  way = place - @position
  momentum = @velocity * (F64(@ticks_to_arrive) * ticks.length)
  @position =
    @position + way * (share * share * (3.0 - 2.0 * share)) + momentum * (share * rest * rest)
  @velocity =
    (way * (6.0 * share * rest) + momentum * (rest * (1.0 - 3.0 * share))) * (share / ticks.length)
  @ticks_to_arrive -= 1
  @tire(dashing_cost * ticks.length)
}

fn Magpie.hover_at(edit self, place: Vector) {
  @velocity = (place - @position) / ticks.length
  @position = place
  @ticks_to_arrive = 0
  @tire(hovering_cost * ticks.length)
}
