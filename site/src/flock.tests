fn foothold(number: Int, x: F64) -> Foothold { Foothold { number, place: Vector { x } } }

// The birds hang still along the x axis, 100 units apart.
fn in_a_row() -> Flock {
  Flock {
    birds: List.filled_by(bird_count, id => Magpie { position: Vector { x: F64(id) * 100.0 } }),
  }
}

fn fly_for(edit flock: Flock, seconds: F64) {
  for _ in 0..ticks.covering(seconds) { flock.fly(Vector {}, 0.0) }
}

test "a new foothold goes to the nearest fresh bird, and the next to the nearest that's left" {
  var flock = in_a_row()
  expect flock.assign(foothold(0, 730.0)) == 7
  expect flock.assign(foothold(1, 730.0)) == 8
  expect flock.assign(foothold(2, 730.0)) == 6
}

test "of two birds that would arrive together, the first goes" {
  var flock = in_a_row()
  expect flock.assign(foothold(0, 750.0)) == 7
  expect flock.assign(foothold(1, 750.0)) == 8
  expect flock.birds[7].ticks_to_arrive == flock.birds[8].ticks_to_arrive
}

test "a dazed bird loses a foothold to one that's further off" {
  var flock = in_a_row()
  flock.fool(7)
  expect flock.assign(foothold(0, 710.0)) == 8
}

test "a foothold isn't given out twice, and there's no bird for a forty-first" {
  var flock = in_a_row()
  for number in 0..40 {
    expect flock.assign(foothold(number, 0.0)) is not none
    expect flock.assign(foothold(number, 0.0)) is none
  }

  expect flock.assign(foothold(40, 0.0)) is none
  flock.release(12)
  expect flock.assign(foothold(40, 0.0)) == 12
}

test "she can't stand on a bird that's still on its way, or out of reach" {
  var flock = in_a_row()
  _ = flock.assign(foothold(0, 710.0))
  flock.step_near(Vector { x: 710.0 }, 20.0)
  expect flock.carrier is none
  fly_for(edit flock, 1.0)
  flock.step_near(Vector { x: 731.0 }, 20.0)
  expect flock.carrier is none
  flock.step_near(Vector { x: 729.0 }, 20.0)
  expect flock.carrier == 7
}

test "with two birds in reach, she stands on the nearer" {
  var flock = in_a_row()
  expect flock.assign(foothold(0, 740.0)) == 7 and flock.assign(foothold(1, 770.0)) == 8
  fly_for(edit flock, 1.0)
  flock.step_near(Vector { x: 754.0 }, 20.0)
  expect flock.carrier == 7
  flock.step_near(Vector { x: 756.0 }, 20.0)
  expect flock.carrier == 8
}

test "only the bird that she's on feels her weight" {
  var flock = in_a_row()
  expect flock.assign(foothold(0, 710.0)) == 7 and flock.assign(foothold(1, 810.0)) == 8
  fly_for(edit flock, 1.0)
  flock.step_near(Vector { x: 710.0 }, 20.0)
  fly_for(edit flock, 2.0)
  expect flock.birds[7].sag > 12.0 and flock.birds[8].sag < 1.0
}

test "nothing moves the bird that she's on, and it can go once she has stepped off" {
  var flock = in_a_row()
  _ = flock.assign(foothold(0, 710.0))
  fly_for(edit flock, 1.0)
  flock.step_near(Vector { x: 710.0 }, 20.0)

  flock.release(7)
  flock.fool(7)
  flock.drift(7, Vector { y: 50.0 })
  fly_for(edit flock, 30.0)
  expect flock.birds[7].strength == 0.0
  expect flock.birds[7].position == Vector { x: 710.0 } and flock.birds[7].number() == 0

  flock.step_off()
  flock.release(7)
  expect flock.birds[7].is_free()
}

fn bearers(flock: Flock, lantern: Int) -> List<Int> {
  List.filled_by(bird_count, id => id).filter(id => flock.birds[id].lantern == lantern)
}

// Birds 5 and 30 are free. The others hold steps 10 to 47 in a jumble, and she's on step 13.
fn with_two_free(birds_to_a_lantern: Size) -> Flock {
  var birds = List.filled(bird_count, Magpie { position: Vector {} }), carrier: BirdId? = none
  for i, id in List.filled_by(bird_count, id => id).filter(id => id != 5 and id != 30) {
    number = 10 + (i * 7 + 20) % 38
    held = foothold(number, F64(number) * 32.0)
    birds[id] = Magpie { position: held.place, foothold: held }
    if number == 13 { carrier = id }
  }

  Flock { birds, carrier, birds_to_a_lantern }
}

test "a lantern takes the free birds, then the furthest behind, and then the furthest ahead" {
  (count, steps) = each((4, [10, 11][..]), (6, [10, 11, 12, 47][..]), (7, [10, 11, 12, 46, 47][..]))

  // She may be a little short of her own bird's foothold, or a little past it.
  next_step = each(13, 14)
  before = with_two_free(count)
  var flock = copy before
  flock.light_lantern(Vector { x: 450.0 }, next_step)
  taken = bearers(flock, 0)
  expect taken.size == count and taken.has(5) and taken.has(30)
  expect taken.filter_map(id => before.birds[id].number()).sorted() == steps
  expect flock.carrier == before.carrier and flock.has_foothold(13)
  expect flock.birds.all(bird => bird.ticks_dazed == 0 and bird.strength == 1.0)
}

test "a lantern that needs every other bird still leaves the one that she's on" {
  var flock = with_two_free(39)
  flock.light_lantern(Vector { x: 450.0 }, 14)
  expect flock.birds_for_bridge() == 1 and flock.has_foothold(13)
}

test "free birds are taken soonest first, a tie goes to the first, and no bearer is taken again" {
  var flock = Flock { ..in_a_row(), birds_to_a_lantern: 3 }
  flock.light_lantern(Vector { x: 750.0 }, 0)
  flock.fool(9)
  flock.light_lantern(Vector { x: 740.0 }, 0)
  expect bearers(flock, 0) == [6, 7, 8] and bearers(flock, 1) == [4, 5, 10]
}

test "a bearer gets no foothold until its lantern is dropped, and the newest is dropped first" {
  var flock = Flock { ..in_a_row(), birds_to_a_lantern: 1 }
  for x in [700.0, 800.0] { flock.light_lantern(Vector { x }, 0) }
  flock.release(7)
  expect flock.assign(foothold(0, 740.0)) == 6
  flock.drop_lantern()
  expect flock.assign(foothold(1, 740.0)) == 8 and bearers(flock, 0) == [7]
  for _ in 0..2 { flock.drop_lantern() }
  expect flock.assign(foothold(2, 740.0)) == 7 and flock.birds_for_bridge() == 40
}

test "bearers gather above their lantern wherever it's led, and neither tire nor rest" {
  var flock = Flock { ..in_a_row(), birds_to_a_lantern: 6 }
  for id in 0..bird_count { flock.tire(id, 0.5) }
  flock.light_lantern(Vector { x: 700.0 }, 0)
  spot = Vector { x: 200.0, y: 500.0 }
  for _ in 0..300 {
    flock.lead_lanterns([spot])
    flock.fly(Vector {}, 0.0)
  }

  expect flock.lanterns[0].position.distance_to(spot) < 1.0
  for bird in flock.birds {
    expect (bird.strength == 0.5) == bird.is_bearer()
    if bird.is_bearer() {
      expect bird.position.distance_to(spot) < 60.0 and bird.position.y < spot.y
    }
  }
}

// Each of `jobs` has a bird, its strength and its lantern, if it bears one of the lanterns of four.
fn with_strengths(jobs: [(Int, F64, Int?)]) -> Flock {
  var birds = in_a_row().birds
  for (id, strength, lantern) in jobs {
    birds[id] = Magpie { ..birds[id], velocity: Vector { y: F64(id) }, strength, lantern }
  }

  lanterns = List.filled(birds.count(bird => bird.is_bearer()) / 4, Lantern { position: Vector {} })
  Flock { birds, lanterns, birds_to_a_lantern: 4 }
}

// Birds 30 to 33 bear her one lantern.
fn with_one_lantern(strengths: [F64; 4], spent: [(Int, F64)]) -> Flock {
  var jobs = List<(Int, F64, Int?)>()
  for i, strength in strengths { jobs.push((30 + i, strength, 0)) }
  for (id, strength) in spent { jobs.push((id, strength, none)) }
  with_strengths(jobs)
}

test "a spent bird trades with the strongest bearer of any lantern, and nothing else changes" {
  before = with_strengths([
    (1, 0.1, none),
    (5, 0.05, none),
    (10, 0.8, 1), (11, 0.6, 1), (12, 0.7, 1), (13, 0.8, 1),
    (20, 0.6, 0), (21, 0.9, 0), (22, 0.7, 0), (23, 0.8, 0),
  ])

  var flock = copy before, birds = copy before.birds
  flock.relieve_spent(0)
  birds[5].lantern = 0
  birds[21].lantern = none
  expect flock == Flock { ..before, birds } and flock.birds_for_bridge() == 32
}

test "spent birds trade in the flock's order, while a bearer has half of its strength" {
  var flock = with_one_lantern([0.49, 0.5, 0.3, 0.7], [(2, 0.06), (7, 0.04), (19, 0.01)])
  flock.relieve_spent(0)
  expect bearers(flock, 0) == [2, 7, 30, 32]
  expect [19, 31, 33].all(id => flock.birds[id].is_free())
}

test "the first spent bird gets the strongest bearer's lantern, and the second the next one's" {
  var flock = with_strengths([
    (2, 0.06, none),
    (7, 0.04, none),
    (10, 0.5, 0), (11, 0.3, 0), (12, 0.3, 0), (13, 0.3, 0),
    (20, 0.3, 1), (21, 0.7, 1), (22, 0.3, 1), (23, 0.3, 1),
  ])

  flock.relieve_spent(0)
  expect bearers(flock, 0) == [7, 11, 12, 13] and bearers(flock, 1) == [2, 20, 22, 23]
}

test "of two bearers that are equally strong, the first is freed" {
  var flock = with_one_lantern([0.6, 0.7, 0.7, 0.6], [(39, 0.05)])
  flock.relieve_spent(0)
  expect bearers(flock, 0) == [30, 32, 33, 39]
}

test "a spent bird keeps its step until she has passed it and is off it" {
  var flock = with_one_lantern([0.8; 4], [(7, 0.05)])
  expect flock.assign(foothold(3, 700.0)) == 7
  fly_for(edit flock, 1.0)
  flock.relieve_spent(3)
  flock.step_near(Vector { x: 700.0 }, 20.0)
  flock.relieve_spent(4)
  expect flock.carrier == 7 and flock.birds[7].number() == 3
  flock.step_off()
  flock.relieve_spent(4)
  expect bearers(flock, 0) == [7, 31, 32, 33] and not flock.has_foothold(3)
}
