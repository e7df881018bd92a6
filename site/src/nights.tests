import ./crossing { Crossing }
import ./fixtures { piloted, usual_window, watch_pilot }

test "every night can be crossed with all of its stars, no fall, and time for a mistake" {
  for number in 1..=count {
    crossing = piloted(number).crossing
    expect crossing.phase == :over(:met)
      and crossing.stars.in_sky().is_empty()
      and crossing.threads == 3
    expect crossing.ticks_until_dawn() > 15 * 60
  }
}

test "no bank or star is in a storm" {
  for number in 1..=count {
    night = numbered(number)
    for place in night.stars + [night.start, night.herdsman] {
      expect not night.is_stormy_at(place)
    }
  }
}

// Any change to the rules of a plain crossing moves these figures.
test "the pilot's plain crossings have just these ticks, steps, wrong guesses and strength" {
  (number, figures) = each(
    (1, (1016, 96, 0, 0.867241)),
    (2, (1550, 146, 22, 0.766445)),
    (3, (1503, 122, 0, 0.856251)),
    (4, (1944, 175, 15, 0.781339)),
    (5, (1724, 149, 22, 0.798689)),
    (6, (2008, 177, 25, 0.725119)),
    (7, (2582, 227, 60, 0.751679)),
  )

  run = piloted(number).crossing
  expect (run.ticks_run, run.steps.size, run.birds_fooled, run.flock.strength().round_to(6))
    == figures
}

test "every night can be crossed with all of its lanterns, no fall, and a few seconds to spare" {
  crossing = piloted(each(1..=count), kind: :lanterns).crossing
  expect crossing.phase == :over(:met) and crossing.threads == 3
  expect crossing.flock.lanterns.size == crossing.night.stars.size
  expect crossing.ticks_until_dawn() > 5 * 60
}

test "a lantern crossing has the same sky, with its own dawn and number of bearers" {
  number = each(1..=count)
  (bearers, seconds) =
    ([10, 6, 6, 4, 4, 4, 3][number - 1], [25, 35, 35, 45, 40, 45, 60][number - 1])
  expect numbered(number).kind() == :plain
  expect numbered(number, kind: :lanterns)
    == Night { ..numbered(number), birds_to_a_lantern: bearers, seconds_until_dawn: seconds }

  // Her last lantern leaves a bird under her, and a fall frees the nine that she waits for.
  left = 40 - numbered(number).stars.size * bearers
  expect left >= 1 and left + bearers >= 9
}

test "the pilot crosses the first night with three lanterns in 17.1 seconds, and no bird trades" {
  night = numbered(1, kind: :lanterns)
  var before = Crossing(night).flock.birds
  scene = watch_pilot(night, usual_window, now => {
    for id, bird in before {
      if bird.is_bearer() { expect now.flock.birds[id].lantern == bird.lantern }
    }

    before = now.flock.birds
  })

  crossing = scene.crossing
  expect crossing.phase == :over(:met) and crossing.stars_held() == 3
  expect crossing.ticks_run == 1025
}

test "with birds taking turns, the pilot crosses the seventh night with lanterns in 45.5 seconds" {
  expect piloted(7, kind: :lanterns).crossing.seconds_run().round_to(1) == 45.5
}
