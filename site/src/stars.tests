fn at(x: F64) -> Vector { Vector { x } }

test "stars go back to their own places, newest first, whatever order she gathered them in" {
  var stars = Stars([at(400.0), at(800.0), at(1200.0)])
  for x in [800.0, 1200.0, 400.0] { expect stars.gather(at(x))?.place == at(x) }
  expect stars.in_sky().is_empty() and stars.next() is none
  stars.give_back(at(400.0))
  expect stars.in_sky() == [at(400.0)] and stars.next() == at(400.0)
  stars.give_back(at(400.0))
  expect stars.in_sky() == [at(400.0), at(1200.0)] and stars.next() == at(1200.0)
  for _ in 0..2 { stars.give_back(at(400.0)) }
  expect stars.in_sky() == stars.places and stars.held.is_empty()
}

test "she has to leave a star that she gave back, and it's no longer new when she returns" {
  var stars = Stars([at(400.0)])
  expect stars.gather(at(315.0)) is none
  expect stars.gather(at(316.0))?.is_first_time == true
  stars.give_back(at(400.0))
  stars.notice(at(484.0))
  expect stars.gather(at(484.0)) is none
  stars.notice(at(485.0))
  expect stars.gather(at(484.0))?.is_first_time == false
}

test "two stars in one place are two stars" {
  var stars = Stars([at(400.0), at(400.0)])
  _ = stars.gather(at(400.0))
  stars.give_back(at(400.0))
  expect stars.gather(at(400.0))?.is_first_time == true and stars.in_sky() == [at(400.0)]
  expect stars.gather(at(400.0)) is none
}

test "a star that she gave back from afar can be gathered as soon as she's by it" {
  var stars = Stars([at(400.0)])
  _ = stars.gather(at(400.0))
  stars.give_back(at(485.0))
  stars.notice(at(400.0))
  expect stars.gather(at(400.0)) is not none
}
