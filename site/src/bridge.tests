import ./fixtures { holder }
import ./vector { Vector }

const clear_night = Night { title: "", herdsman: Vector {}, seconds_until_dawn: 60 }
const at_start = Weaver { position: Vector {}, heading: 0.0 }

fn step(number: Int, y: F64 = 0.0) -> Foothold {
  Foothold { number, place: Vector { x: F64(number) * 32.0, y } }
}

test "the nearest step gets the quickest bird, even when a farther step wants it too" {
  // The flock is far off, so the same few birds are the quickest to every step.
  before = Flock(Vector { y: -3000.0 })
  expected = [step(0), step(1), step(2)]
  quickest =
    expected.map(it => before.birds.min_by(bird => bird.ticks_to_reach(it.place))?.position)
  expect quickest.all(position => position == quickest[0])

  var flock = before
  _ = tend(edit flock, at_start, expected, clear_night)
  expect flock.birds[holder(flock, 0)].position == quickest[0]
  expect flock.birds.count(bird => not bird.is_free()) == 3
}

// One bird is in place at step 10, which is 320 units ahead of her.
fn holding_step_ten() -> Flock {
  var flock = Flock(Vector {})
  _ = tend(edit flock, at_start, [step(10)], clear_night)
  for _ in 0..120 { flock.fly(Vector {}, 0.0) }
  flock
}

test "a foothold drifts toward her expected step with the same bird, 4.75 units in a tick" {
  var flock = holding_step_ten()
  id = holder(flock, 10)
  expect tend(edit flock, at_start, [step(10, y: 119.0)], clear_night).is_empty()
  place = flock.birds[id].foothold?.place else panic("the bird left")
  expect flock.birds[id].is_in_place() and place.distance_to(step(10, y: 4.75).place) < 1e-9
}

test "a foothold that's too far out is made anew, and its bird is dazed and tired" {
  var flock = holding_step_ten()
  id = holder(flock, 10)
  rested = copy flock.birds[id].strength
  expect tend(edit flock, at_start, [step(10, y: 121.0)], clear_night) == [id]
  expect flock.birds[id].is_free() and flock.birds[id].ticks_dazed > 0
  expect flock.birds[id].strength < rested - 0.05

  sent = flock.birds[holder(flock, 10)]
  expect sent.foothold == step(10, y: 121.0) and not sent.is_in_place()
}

test "a bird holds on for seven strides behind her, and then comes free" {
  var flock = holding_step_ten()
  _ = tend(edit flock, Weaver { ..at_start, distance: 544.0 }, [], clear_night)
  expect flock.has_foothold(10)
  expect tend(edit flock, Weaver { ..at_start, distance: 545.0 }, [], clear_night).is_empty()
  expect flock.birds.all(bird => bird.is_free() and bird.ticks_dazed == 0)
}

test "while she has a lantern, a bird holds on for only three strides behind her" {
  var flock = holding_step_ten()
  flock.light_lantern(Vector {}, 0)
  _ = tend(edit flock, Weaver { ..at_start, distance: 416.0 }, [], clear_night)
  expect flock.has_foothold(10)
  expect tend(edit flock, Weaver { ..at_start, distance: 417.0 }, [], clear_night).is_empty()
  expect not flock.has_foothold(10)
}

test "when birds run out, the nearest steps get them" {
  var flock = Flock(Vector {}, birds_to_a_lantern: 37)
  flock.light_lantern(Vector {}, 0)
  _ = tend(edit flock, at_start, List.filled_by(19, number => step(number)), clear_night)
  expect flock.birds.filter_map(bird => bird.number()).sorted() == [0, 1, 2]
}

test "a bird that a wrong guess leaves spent trades at once, and the bearer is sent in its place" {
  var flock = Flock(Vector {}, birds_to_a_lantern: 39)
  flock.light_lantern(Vector {}, 0)
  _ = tend(edit flock, at_start, [step(10)], clear_night)
  id = holder(flock, 10)
  flock.tire(id, 0.85)
  expect tend(edit flock, at_start, [step(10, y: 121.0)], clear_night) == [id]
  expect flock.birds[id].lantern == 0 and flock.birds[holder(flock, 10)].strength == 1.0
}
