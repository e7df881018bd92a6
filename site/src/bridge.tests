import ./vector { Vector }

const clear_night = Night { title: "", herdsman: Vector {}, seconds_until_dawn: 60 }
const at_start = Weaver { position: Vector {}, heading: 0.0 }

fn step(number: Int, y: F64 = 0.0) -> Foothold {
  Foothold { number, place: Vector { x: F64(number) * 32.0, y } }
}

fn holder(birds: Flock, number: Int) -> Int {
  birds.birds.find_where(bird => bird.number() == number) else panic("no bird has that foothold")
}

test "the nearest step gets the quickest bird, even when a farther step wants it too" {
  // The flock is far off, so the same few birds are the quickest to every step.
  before = Flock(Vector { y: -3000.0 })
  expected = [step(0), step(1), step(2)]
  quickest =
    expected.map(it => before.birds.min_by(bird => bird.ticks_to_reach(it.place))?.position)
  expect quickest.all(position => position == quickest[0])

  var birds = before
  _ = tend(edit birds, at_start, expected, clear_night)
  expect birds.birds[holder(birds, 0)].position == quickest[0]
  expect birds.birds.count(bird => not bird.is_free()) == 3
}
