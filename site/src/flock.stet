// The forty magpies, and the rules that they keep. No other file can change a bird in the flock, so
// these are the only functions that have to keep them.
import ./lantern { Lantern }
import ./magpie { Foothold, Magpie }
import ./ticks
import ./vector { Vector, toward }

pub const bird_count = 40

pub type BirdId = Int where 0 <= it < bird_count

const daze_seconds = 0.55
const fooling_cost = 0.09
const drifting_cost = 0.0002
const takeoff_speed = 330.0

// A bird with less than the first is spent, and a bearer with the second or more can relieve it.
const spent_strength = 0.1
const fresh_strength = 0.5

// `carrier` is the bird that the weaver is standing on.
pub type Flock {
  pub readonly birds: List<Magpie>,
  pub readonly carrier: BirdId? = none,
  pub readonly lanterns: List<Lantern> = [],
  pub readonly birds_to_a_lantern: Size = 0,
}
  claim @birds.size == 40
  // No two birds are sent to the same foothold.
  claim every a in 0..bird_count {
    every b in 0..bird_count {
      a == b or @birds[a].foothold is none or @birds[a].number() != @birds[b].number()
    }
  }
  // Each bird has at most one job, and every lantern has exactly its number of bearers.
  claim every bird in @birds {
    if bird.lantern is some(number) { bird.foothold is none and 0 <= number < @lanterns.size }
  }
  claim every number in 0..@lanterns.size { bearers_of(@birds, number) == @birds_to_a_lantern }
  claim every method { @birds_to_a_lantern == old @birds_to_a_lantern }
  claim every method except [light_lantern, drop_lantern, relieve_spent, trade] {
    bearers_stayed(old self, self)
  }
  claim every method except [light_lantern, drop_lantern] { @lanterns.size == old @lanterns.size }
  // She only ever stands on a bird that has reached its foothold.
  claim if @carrier is some(id) { @birds[id].is_in_place() }
  // A bird remembers having carried her for just as long as it keeps that foothold.
  claim every bird in @birds { not bird.has_carried or bird.is_in_place() }
  claim every method { none_forgot(old self, self) }
  // No method moves the bird that she's on, only `assign` gives out a foothold, and only her own
  // steps change which bird she's on.
  claim every method { carrier_stayed(old self, self) }
  claim every method except [assign] { nothing_assigned(old self, self) }
  claim every method except [step_near, step_off] { @carrier == old @carrier }

// Each bird has a spot of its own in a loose ring, which turns slowly.
fn spot_in_ring(id: Int, seconds: F64) -> Vector {
  spin = if id % 2 == 0 { 0.8 } else { -0.6 }
  toward(F64(id) * 2.4 + seconds * spin) * (110.0 + F64(id * 37 % 130))
}

pub fn Flock.new(around: Vector, birds_to_a_lantern: Size = 0) -> Flock {
  claim result.carrier is none and result.birds.all(bird => bird.is_free())

  birds = List.filled_by(bird_count, id => Magpie { position: around + spot_in_ring(id, 0.0) })
  Flock { birds, birds_to_a_lantern }
}

pub fn Flock.has_foothold(self, number: Int) -> Bool { @birds.any(bird => bird.number() == number) }

pub fn Flock.birds_for_bridge(self) -> Int { @birds.count(bird => not bird.is_bearer()) }

// Gives a new foothold to the free bird that can arrive soonest, and returns that bird.
pub fn Flock.assign(edit self, foothold: Foothold) -> BirdId? {
  spec before = old @birds
  claim (result is none)
    == (old @has_foothold(foothold.number) or every bird in before { not bird.is_free() })
  claim if result is some(chosen) {
    before[chosen].is_free()
      and identical(@birds[chosen].foothold, some(foothold))
      and @birds[chosen].ticks_to_arrive == before[chosen].ticks_to_reach(foothold.place)
  }

  claim if result is some(chosen) {
    every other in before {
      not other.is_free() or @birds[chosen].ticks_to_arrive <= other.ticks_to_reach(foothold.place)
    }
  }

  // Of birds that would arrive on the same tick, the first goes.
  claim if result is some(chosen) {
    every other in before[..chosen] {
      not other.is_free() or @birds[chosen].ticks_to_arrive < other.ticks_to_reach(foothold.place)
    }
  }

  claim every id in 0..bird_count { result == id or identical(@birds[id], before[id]) }

  if @has_foothold(foothold.number) { return none }
  id = try soonest_free(@birds, foothold.place)
  @birds[id].ticks_to_arrive = @birds[id].ticks_to_reach(foothold.place)
  @birds[id].foothold = foothold
  id
}

// Of birds that would arrive together, the first is chosen.
fn soonest_free(birds: [Magpie], place: Vector) -> Int? {
  var soonest: Int? = none
  for id, bird in birds {
    invariant if soonest is some(best) {
      every other in birds[..id] {
        not other.is_free() or birds[best].ticks_to_reach(place) <= other.ticks_to_reach(place)
      }
    }

    if not bird.is_free() { continue }
    if soonest is some(best) and birds[best].ticks_to_reach(place) <= bird.ticks_to_reach(place) {
      continue
    }

    soonest = id
  }

  soonest
}

// Makes a lantern of the star at `place`, and takes its bearers. `next_step` is the number of the
// first foothold that she hasn't passed.
pub fn Flock.light_lantern(edit self, place: Vector, next_step: Int) {
  spec before = old @birds
  claim @lanterns.size == old @lanterns.size + 1

  // A bird either carries on as it was, or joins the new lantern at no cost, from where it is.
  claim every id, bird in @birds {
    identical(bird, before[id]) or has_joined(before[id], bird, old @lanterns.size)
  }

  // No bird is taken while one that should go first is left, other than the one that she's on.
  claim every a, taken in @birds {
    every b, left in @birds {
      if taken.lantern == old @lanterns.size and not left.is_bearer() and @carrier != b {
        goes_first(before[a], before[b], a < b, place, next_step)
      }
    }
  }

  number = @lanterns.size
  for done in 0..@birds_to_a_lantern {
    invariant bearers_of(@birds, number) == done

    id = next_bearer(@birds, @carrier, place, next_step)
      else panic("a night has more stars than the flock can bear")
    @birds[id].leave_foothold()
    @birds[id].lantern = number
  }

  @lanterns.push(Lantern { position: place })
}

fn next_bearer(birds: [Magpie], carrier: BirdId?, star: Vector, next_step: Int) -> Int? {
  claim if result is some(best) { is_next_of(birds, best, carrier, star, next_step) }

  var next: Int? = none
  for id, bird in birds {
    invariant match next {
      some(best) => is_next_of(birds[..id], best, carrier, star, next_step)
      none => every earlier, other in birds[..id] { other.is_bearer() or carrier == earlier }
    }

    if bird.is_bearer() or carrier == id { continue }
    if next is some(best)
        and turn_to_bear(birds[best], star, next_step) <= turn_to_bear(bird, star, next_step) {
      continue
    }

    next = id
  }

  next
}

// The bird for which this is least is taken first.
fn turn_to_bear(bird: Magpie, star: Vector, next_step: Int) -> (Int, Int) {
  match bird.number() {
    none => (0, bird.ticks_to_reach(star))
    some(number) if number < next_step => (1, number)
    some(number) => (2, -number)
  }
}

// Frees the bearers of the newest lantern, if there is one.
pub fn Flock.drop_lantern(edit self) {
  claim @lanterns.size == max(0, old @lanterns.size - 1) and none_moved(old self, self)
  claim every id, bird in old @birds {
    if bird.lantern == @lanterns.size { @birds[id].is_free() } else { identical(@birds[id], bird) }
  }

  _ = @lanterns.pop()
  for id in 0..bird_count {
    if @birds[id].lantern == @lanterns.size { @birds[id].lantern = none }
  }
}

// Trades each spent bird with the strongest bearer, while there's a fresh one. The bird that she's
// on has to wait, and so do those with a foothold from `next_step` on, which she hasn't passed.
pub fn Flock.relieve_spent(edit self, next_step: Int) {
  spec before = old @birds
  claim only_traded(before, @birds, next_step)
  claim took_turns_in_order(before, @birds, @carrier, next_step)
  claim freed_strongest_first(before, @birds)

  // No spent bird but hers is left waiting while a bearer could relieve it.
  claim every id, bird in @birds {
    @carrier == id or not is_due(bird, next_step) or not any other in @birds { can_relieve(other) }
  }

  // The bridge is never left with fewer birds, and loses no step that's ahead of her.
  claim @birds_for_bridge() == old @birds_for_bridge()
  claim every id, bird in before {
    if bird.number() is some(number) and number >= next_step { identical(@birds[id], bird) }
  }

  // A plain crossing has no trades.
  claim if @lanterns.is_empty() { identical(@birds, before) }

  for id in 0..bird_count {
    invariant every done in 0..id { @carrier == done or not is_due(@birds[done], next_step) }
    invariant @birds_for_bridge() == old @birds_for_bridge()

    if @carrier == id or not needs_relief(@birds[id], next_step) { continue }
    bearer = strongest_fresh_bearer(@birds) else return
    @trade(id, bearer)
  }
}

fn needs_relief(bird: Magpie, next_step: Int) -> Bool {
  is_ahead = bird.number() is some(number) and number >= next_step
  bird.strength < spent_strength and not bird.is_bearer() and not is_ahead
}

// Of bearers that are equally strong, the first is chosen.
fn strongest_fresh_bearer(birds: [Magpie]) -> Int? {
  claim is_strongest_of(birds, result)

  var strongest: Int? = none
  for id, bird in birds {
    if not (bird.is_bearer() and bird.strength >= fresh_strength) { continue }
    if strongest is some(best) and birds[best].strength >= bird.strength { continue }
    strongest = id
  }

  strongest
}

fn Flock.trade(edit self, spent: BirdId, bearer: BirdId) {
  proved require @carrier != spent and not @birds[spent].is_bearer() and @birds[bearer].is_bearer()

  @birds[spent].leave_foothold()
  @birds[spent].lantern = @birds[bearer].lantern
  @birds[bearer].lantern = none
}

// Moves each lantern toward its spot by one tick. Its bearers follow when the flock flies.
pub fn Flock.lead_lanterns(edit self, spots: [Vector]) {
  claim identical(@birds, old @birds)

  for number, edit lantern in @lanterns { lantern.follow(spots[number]) }
}

// Frees a bird from its foothold, unless she's standing on it. It peels away to one side.
pub fn Flock.release(edit self, id: BirdId) {
  claim (@birds[id].foothold is none) == (@carrier != id)

  if @carrier == id { return }
  if @birds[id].is_in_place() {
    @birds[id].velocity = Vector { y: if id % 3 == 0 { -takeoff_speed } else { takeoff_speed } }
  }

  @birds[id].leave_foothold()
}

// Frees a bird that guessed wrong, and leaves it dazed for a moment.
pub fn Flock.fool(edit self, id: BirdId) {
  if @carrier == id { return }
  @birds[id].leave_foothold()
  @birds[id].ticks_dazed = ticks.covering(daze_seconds)
  @birds[id].tire(fooling_cost)
}

// Lets a foothold drift a little, unless she has stood on it, since that fixes its star.
pub fn Flock.drift(edit self, id: BirdId, by: Vector) {
  if @carrier == id or @birds[id].has_carried { return }
  foothold = @birds[id].foothold else return
  @birds[id].foothold = Foothold { number: foothold.number, place: foothold.place + by }
  @birds[id].tire(drifting_cost * by.length())
}

// Moves every bird by one tick. The free ones circle `meeting_point`.
pub fn Flock.fly(edit self, meeting_point: Vector, seconds: F64) {
  // Each bird arrives on its estimate.
  claim every id, bird in @birds { has_flown(old @birds[id], bird) }
  claim every id, bird in @birds { @carrier == id or is_at_foothold(bird) }
  claim every id, bird in @birds {
    bird.has_carried == (old @birds[id].has_carried or @carrier == id)
  }

  // Bearers neither tire nor rest.
  claim every id, bird in @birds {
    if bird.is_bearer() { identical(bird.strength, old @birds[id].strength) }
  }

  for id in 0..bird_count {
    if @carrier == id {
      @birds[id].carry()
    } else if copy @birds[id].lantern is some(number) {
      seat = @birds[..id].count(other => other.lantern == number)
      lantern = @lanterns[number]
      @birds[id].bear(lantern.spot_of_bearer(seat, @birds_to_a_lantern), lantern.velocity)
    } else {
      @birds[id].fly(meeting_point + spot_in_ring(id, seconds))
    }
  }
}

// Puts her on the nearest bird that's in place and within reach, or on none if there isn't one.
pub fn Flock.step_near(edit self, place: Vector, reach: F64) {
  claim identical(@birds, old @birds)
  claim (@carrier is not none) == any bird in @birds { can_bear(bird, place, reach) }
  claim if @carrier is some(id) {
    can_bear(@birds[id], place, reach) and every other in @birds {
      not can_bear(other, place, reach)
        or @birds[id].position.distance_to(place) <= other.position.distance_to(place)
    }
  }

  var nearest: BirdId? = none, least = reach
  for id, bird in @birds {
    invariant match nearest {
      some(best) => can_bear(@birds[best], place, reach)
        and identical(least, @birds[best].position.distance_to(place))
      none => identical(least, reach)
    }

    invariant every other in @birds[..id] {
      not can_bear(other, place, reach)
        or (nearest is not none and least <= other.position.distance_to(place))
    }

    distance = bird.position.distance_to(place)
    if bird.is_in_place() and distance <= least {
      nearest = id
      least = distance
    }
  }

  @carrier = nearest
}

pub fn Flock.step_off(edit self) {
  claim @carrier is none and identical(@birds, old @birds)

  @carrier = none
}

// Takes some of a bird's strength, or gives some back if `cost` is negative.
pub fn Flock.tire(edit self, id: BirdId, cost: F64) {
  claim none_moved(old self, self)

  @birds[id].tire(cost)
}

// The mean strength of the birds that are left for the bridge. Every night leaves some.
pub fn Flock.strength(self) -> F64 {
  @birds.filter(bird => not bird.is_bearer()).sum(bird => bird.strength) / F64(@birds_for_bridge())
}

// The rest of this file never runs. It has the terms that the claims use.

spec fn bearers_of(birds: [Magpie], lantern: Int) -> Int {
  birds.count(bird => bird.lantern == lantern)
}

// There are as many lanterns as before, and the same birds bear them.
pub spec fn bearers_stayed(before: Flock, after: Flock) -> Bool {
  after.lanterns.size == before.lanterns.size
    and every id in 0..bird_count { after.birds[id].lantern == before.birds[id].lantern }
}

// Whoever carried her before is still in the same spot, holding the same foothold.
pub spec fn carrier_stayed(before: Flock, after: Flock) -> Bool {
  if before.carrier is some(id) {
    identical(after.birds[id].position, before.birds[id].position)
      and identical(after.birds[id].foothold, before.birds[id].foothold)
  } else {
    true
  }
}

// No bird has been given a foothold that it didn't have before.
spec fn nothing_assigned(before: Flock, after: Flock) -> Bool {
  every id in 0..bird_count {
    after.birds[id].foothold is none or after.birds[id].number() == before.birds[id].number()
  }
}

spec fn none_forgot(before: Flock, after: Flock) -> Bool {
  every id, bird in after.birds {
    bird.foothold is none or bird.has_carried or not before.birds[id].has_carried
  }
}

// Every bird is in the same spot, with the same foothold and the same time to go.
pub spec fn none_moved(before: Flock, after: Flock) -> Bool {
  every id, bird in after.birds {
    identical(bird.position, before.birds[id].position)
      and identical(bird.foothold, before.birds[id].foothold)
      and bird.ticks_to_arrive == before.birds[id].ticks_to_arrive
      and bird.has_carried == before.birds[id].has_carried
  }
}

// The bird has the same foothold, and is a tick nearer to it.
pub spec fn has_flown(before: Magpie, after: Magpie) -> Bool {
  identical(after.foothold, before.foothold)
    and (after.foothold is none or after.ticks_to_arrive == max(0, before.ticks_to_arrive - 1))
}

// A bird that counts as having arrived really is at its foothold.
pub spec fn is_at_foothold(bird: Magpie) -> Bool {
  if bird.is_in_place() { identical(bird.foothold?.place, some(bird.position)) }
}

spec fn has_joined(before: Magpie, after: Magpie, lantern: Int) -> Bool {
  before.lantern is none
    and after.lantern == lantern
    and identical(after.position, before.position)
    and identical(after.strength, before.strength)
    and after.ticks_dazed == before.ticks_dazed
}

// Free birds go first, soonest first. Then those that she has passed, furthest behind first, and
// then those ahead, furthest first.
spec fn goes_first(a: Magpie, b: Magpie, wins_tie: Bool, star: Vector, next_step: Int) -> Bool {
  match (a.foothold, b.foothold) {
    (none, none) => a.ticks_to_reach(star) < b.ticks_to_reach(star)
      or (a.ticks_to_reach(star) == b.ticks_to_reach(star) and wins_tie)
    (none, some(_)) => true
    (some(_), none) => false
    (some(first), some(second)) => if first.number == second.number {
      wins_tie
    } else if first.number < next_step {
      first.number < second.number
    } else {
      next_step <= second.number < first.number
    }
  }
}

spec fn is_next_of(
  birds: [Magpie],
  best: Int,
  carrier: BirdId?,
  star: Vector,
  next_step: Int,
) -> Bool {
  0 <= best < birds.size
    and not birds[best].is_bearer()
    and carrier != best
    and every id, other in birds {
      other.is_bearer()
        or carrier == id
        or id == best
        or goes_first(birds[best], other, best < id, star, next_step)
    }
}

// The bird is spent, and is free or holds a step that she has passed.
spec fn is_due(bird: Magpie, next_step: Int) -> Bool {
  bird.strength < 0.1
    and bird.lantern is none
    and if bird.foothold is some(held) { held.number < next_step }
}

pub spec fn can_relieve(bird: Magpie) -> Bool { bird.lantern is not none and bird.strength >= 0.5 }

// Each bird carries on as it was, or is spent and takes a lantern, or is fresh and gives one up.
spec fn only_traded(before: [Magpie], after: [Magpie], next_step: Int) -> Bool {
  after.size == before.size and every id, bird in after {
    identical(bird, before[id])
      or (is_due(before[id], next_step) and has_taken_over(before[id], bird))
      or (can_relieve(before[id]) and has_handed_over(before[id], bird))
  }
}

// Only a bird's job changes in a trade. It keeps its place, its speed, its strength and its wits.
spec fn has_taken_over(before: Magpie, after: Magpie) -> Bool {
  off_duty = Magpie { ..before, foothold: none, ticks_to_arrive: 0, has_carried: false }
  after.lantern is not none and identical(after, Magpie { ..off_duty, lantern: after.lantern })
}

spec fn has_handed_over(before: Magpie, after: Magpie) -> Bool {
  identical(after, Magpie { ..before, lantern: none })
}

// No spent bird has traded while one that's earlier in the flock is left, other than hers.
spec fn took_turns_in_order(
  before: [Magpie],
  after: [Magpie],
  carrier: BirdId?,
  next_step: Int,
) -> Bool {
  after.size == before.size and every a, bird in after {
    every b, left in after {
      if bird.is_bearer() and not before[a].is_bearer() and is_due(left, next_step) {
        a < b or carrier == b
      }
    }
  }
}

spec fn freed_strongest_first(before: [Magpie], after: [Magpie]) -> Bool {
  after.size == before.size and every id, bird in after {
    if before[id].is_bearer() and not bird.is_bearer() { outranks_bearers(bird, id, after) }
  }
}

// No fresh bearer is stronger than the bird, or as strong and earlier in the flock.
spec fn outranks_bearers(bird: Magpie, id: Int, birds: [Magpie]) -> Bool {
  every other_id, other in birds {
    not can_relieve(other)
      or bird.strength > other.strength
      or (bird.strength >= other.strength and id <= other_id)
  }
}

spec fn is_strongest_of(birds: [Magpie], choice: Int?) -> Bool {
  best = choice else return every bird in birds { not can_relieve(bird) }
  0 <= best < birds.size and can_relieve(birds[best]) and outranks_bearers(birds[best], best, birds)
}

pub spec fn can_bear(bird: Magpie, place: Vector, reach: F64) -> Bool {
  bird.is_in_place() and bird.position.distance_to(place) <= reach
}
