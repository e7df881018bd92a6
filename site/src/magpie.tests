const east = Vector { x: 680.0 }

test "a fresh bird takes a second to fly 680 units, and a fifth of one to settle" {
  expect Magpie { position: Vector {} }.ticks_to_reach(east) == 72
}

test "being tired, dazed or headed the wrong way makes a bird later" {
  fresh = Magpie { position: Vector {} }
  expect Magpie { ..fresh, strength: 0.0 }.ticks_to_reach(east) == 126
  expect Magpie { ..fresh, ticks_dazed: 9 }.ticks_to_reach(east) == 81
  expect Magpie { ..fresh, velocity: Vector { x: -310.0 } }.ticks_to_reach(east) == 85
}

test "a bird arrives on the very tick that it promised" (x: i8, y: i8, speed: i8, dazed: u8) {
  place = Vector { x: F64(x), y: F64(y) } * 8.0
  var bird = Magpie { position: Vector {}, velocity: Vector { y: F64(speed) * 4.0 } }
  bird.ticks_dazed = dazed
  promised = bird.ticks_to_reach(place)
  bird.foothold = Foothold { number: 0, place }
  bird.ticks_to_arrive = promised
  for _ in 1..promised { bird.fly(Vector {}) }
  expect not bird.is_in_place()

  // It has flown there, and doesn't jump the last of the way.
  expect bird.position.distance_to(place) < 5.0
  bird.fly(Vector {})
  expect bird.is_in_place() and bird.position == place
}

test "a tired bird sags further than a fresh one" {
  var fresh = Magpie { position: Vector {} }, tired = Magpie { position: Vector {}, strength: 0.1 }
  for _ in 0..10 {
    fresh.carry()
    tired.carry()
  }

  expect fresh.sag < 4.0 and tired.sag > 25.0
}

test "a second of carrying her tires a bird most, then racing to a foothold, then holding it" {
  var carrying = Magpie { position: Vector {}, foothold: Foothold { number: 0, place: Vector {} } }
  var holding = carrying
  var racing = Magpie { ..carrying, position: east, ticks_to_arrive: 72 }
  for _ in 0..60 {
    carrying.carry()
    holding.fly(Vector {})
    racing.fly(Vector {})
  }

  expect [carrying, racing, holding].map(bird => bird.strength.round_to(3)) == [0.7, 0.955, 0.988]
}

test "a free bird gets its strength back" {
  var bird = Magpie { position: Vector {}, strength: 0.0 }
  for _ in 0..800 { bird.fly(east) }
  expect 0.8 < bird.strength < 1.0
}
