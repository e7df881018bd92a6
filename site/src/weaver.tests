fn at_speed() -> Weaver {
  Weaver { position: Vector {}, heading: 0.0, speed: top_speed }
}

fn run_for(edit weaver: Weaver, seconds: F64, turn: F64 = 0.0, sag: F64 = 0.0) {
  for _ in 0..ticks.covering(seconds) { weaver.run(turn, sag) }
}

test "she runs 190 units in a second, and fewer on sagging birds" {
  var firm = at_speed(), sinking = at_speed()
  run_for(edit firm, 1.0)
  run_for(edit sinking, 1.0, sag: 30.0)
  expect firm.position.distance_to(Vector { x: 190.0 }) < 0.01
  expect sinking.position.x < 140.0
}

test "a hard turn takes her round a circle of radius 95" {
  var weaver = Weaver { ..at_speed(), bend: tightest_bend }
  for _ in 0..200 {
    weaver.run(5.0, 0.0)
    expect weaver.position.distance_to(Vector { y: 95.0 }).is_near(95.0, 0.1)
  }
}

fn leap_from(sag: F64) -> Vector {
  var weaver = at_speed()
  weaver.spring(sag)
  while weaver.leap is not none { weaver.run(1.0, 0.0) }
  weaver.position
}

test "she can't steer in the air, and a leap from a sagging bird is shorter" {
  expect leap_from(0.0).distance_to(Vector { x: 250.0 }) < 4.0
  expect leap_from(30.0).distance_to(Vector { x: 196.0 }) < 4.0
}

test "a leap's length and pace both come from the sag" {
  (sag, length, pace) = each((0.0, 250.0, 190.0), (20.0, 214.0, 142.0), (34.0, 188.8, 108.4))
  var weaver = at_speed()
  weaver.spring(sag)
  leap = weaver.leap else panic("she didn't leap")
  expect (leap.to - leap.from).is_near(length, 1e-9)
  while weaver.leap is not none { weaver.run(0.0, 0.0) }
  expect weaver.speed.is_near(pace, 0.001) and length <= weaver.position.x < length + pace / 59.0
}
