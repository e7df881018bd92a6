// Which of a night's stars are in the sky, and which she holds. A star is known by its number in
// the night's list.
import ./vector { Vector }

const reach = 84.0

pub data Find { place: Vector, is_first_time: Bool }

pub type Stars {
  pub readonly places: List<Vector>,
  // The newest is last. A star is in the sky whenever it isn't here, so it can't be in both.
  pub readonly held: List<Int> = [],
  given_back: Set<Int> = Set(),
  // She has given these back, and hasn't been out of their reach since.
  to_leave: List<Int> = [],
}
  // She holds only the night's own stars, and none of them twice.
  claim every star in @held { 0 <= star < @places.size }
  claim every star in @to_leave { 0 <= star < @places.size }
  claim every later in 0..@held.size {
    every earlier in 0..later { @held[earlier] != @held[later] }
  }
  claim every method { identical(@places, old @places) }

pub fn Stars.new(places: [Vector]) -> Stars {
  claim result.held.is_empty()

  Stars { places }
}

// Whether every star that she has yet to leave is within reach of a place.
pub spec fn Stars.waits_only_near(self, weaver: Vector) -> Bool {
  every star in @to_leave { is_in_reach(@places[star], weaver) }
}

pub fn Stars.in_sky(self) -> List<Vector> {
  claim every star, place in @places {
    @held.has(star) or any seen in result { identical(seen, place) }
  }

  claim every seen in result {
    any star, place in @places { identical(seen, place) and not @held.has(star) }
  }

  var found = List<Vector>()
  for star, place in @places {
    if not @held.has(star) { found.push(place) }
  }

  found
}

// The star after the furthest one that she holds, or else the first that she missed.
pub fn Stars.next(self) -> Vector? {
  furthest = @held.max() else -1
  if @places.get(furthest + 1) is some(place) { place } else { @in_sky().first() }
}

// Takes the first star that she can gather from `from`, if there is one.
pub fn Stars.gather(edit self, from: Vector) -> Find? {
  claim @held.size == old @held.size + Int(result is not none)

  for star, place in @places {
    if @held.has(star) or @to_leave.has(star) or not is_in_reach(place, from) { continue }
    @held.push(star)
    return Find { place, is_first_time: not @given_back.has(star) }
  }

  none
}

// Puts her newest star back in the sky. If she's within its reach, she can't gather it until
// `notice` finds her away from it.
pub fn Stars.give_back(edit self, weaver: Vector) {
  claim @held == (old @held)[..max(0, old @held.size - 1)]

  star = @held.pop() else return
  @given_back.add(star)
  if is_in_reach(@places[star], weaver) { @to_leave.push(star) }
}

// Call this whenever she has moved.
pub fn Stars.notice(edit self, weaver: Vector) {
  claim @held == old @held
  claim @waits_only_near(weaver)

  @to_leave = @to_leave.filter(star => is_in_reach(@places[star], weaver))
}

fn is_in_reach(star: Vector, from: Vector) -> Bool { star.distance_to(from) <= reach }
