fn foothold(number: Int, x: F64) -> Foothold { Foothold { number, place: Vector { x } } }

// The birds hang still along the x axis, 100 units apart.
fn in_a_row() -> Flock {
  Flock { birds: List.filled_by(size, id => Magpie { position: Vector { x: F64(id) * 100.0 } }) }
}

fn fly_for(edit flock: Flock, seconds: F64) {
  for _ in 0..ticks.covering(seconds) { flock.fly(Vector {}, 0.0) }
}

test "a new foothold goes to the nearest fresh bird, and the next to the nearest that's left" {
  var flock = in_a_row()
  expect flock.assign(foothold(0, 730.0)) == 7
  expect flock.assign(foothold(1, 730.0)) == 8
  expect flock.assign(foothold(2, 730.0)) == 6
}

test "of two birds that would arrive together, the first goes" {
  var flock = in_a_row()
  expect flock.assign(foothold(0, 750.0)) == 7
  expect flock.assign(foothold(1, 750.0)) == 8
  expect flock.birds[7].ticks_to_arrive == flock.birds[8].ticks_to_arrive
}

test "a dazed bird loses a foothold to one that's further off" {
  var flock = in_a_row()
  flock.fool(7)
  expect flock.assign(foothold(0, 710.0)) == 8
}

test "a foothold isn't given out twice, and there's no bird for a forty-first" {
  var flock = in_a_row()
  for number in 0..40 {
    expect flock.assign(foothold(number, 0.0)) is not none
    expect flock.assign(foothold(number, 0.0)) is none
  }

  expect flock.assign(foothold(40, 0.0)) is none
  flock.release(12)
  expect flock.assign(foothold(40, 0.0)) == 12
}

test "she can't stand on a bird that's still on its way, or out of reach" {
  var flock = in_a_row()
  _ = flock.assign(foothold(0, 710.0))
  flock.step_near(Vector { x: 710.0 }, 20.0)
  expect flock.carrier is none
  fly_for(edit flock, 1.0)
  flock.step_near(Vector { x: 731.0 }, 20.0)
  expect flock.carrier is none
  flock.step_near(Vector { x: 729.0 }, 20.0)
  expect flock.carrier == 7
}

test "with two birds in reach, she stands on the nearer" {
  var flock = in_a_row()
  expect flock.assign(foothold(0, 740.0)) == 7 and flock.assign(foothold(1, 770.0)) == 8
  fly_for(edit flock, 1.0)
  flock.step_near(Vector { x: 754.0 }, 20.0)
  expect flock.carrier == 7
  flock.step_near(Vector { x: 756.0 }, 20.0)
  expect flock.carrier == 8
}

test "only the bird that she's on feels her weight" {
  var flock = in_a_row()
  expect flock.assign(foothold(0, 710.0)) == 7 and flock.assign(foothold(1, 810.0)) == 8
  fly_for(edit flock, 1.0)
  flock.step_near(Vector { x: 710.0 }, 20.0)
  fly_for(edit flock, 2.0)
  expect flock.birds[7].sag > 12.0 and flock.birds[8].sag < 1.0
}

test "nothing moves the bird that she's on, and it can go once she has stepped off" {
  var flock = in_a_row()
  _ = flock.assign(foothold(0, 710.0))
  fly_for(edit flock, 1.0)
  flock.step_near(Vector { x: 710.0 }, 20.0)

  flock.release(7)
  flock.fool(7)
  flock.drift(7, Vector { y: 50.0 })
  fly_for(edit flock, 30.0)
  expect flock.birds[7].stamina == 0.0
  expect flock.birds[7].position == Vector { x: 710.0 } and flock.birds[7].number() == 0

  flock.step_off()
  flock.release(7)
  expect flock.birds[7].is_free()
}
