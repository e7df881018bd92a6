import ./crossing { Ending, Intent }
import ./night { Night, Storm }

test "she never jumps across the screen, through a leap, a fall and the thread back" {
  wall = Storm { shape: :cloud, from: Vector { x: 900.0 }, to: Vector { x: 900.0 }, radius: 200.0 }
  night = Night {
    title: "",
    herdsman: Vector { x: 2000.0 },
    storms: [wall],
    seconds_until_dawn: 60,
  }

  var crossing = Crossing(night), figure = Figure(crossing), highest = 0.0, lowest = 0.0
  for tick in 0..660 {
    _ = crossing.tick(Intent { leaps: tick == 180 })
    figure.follow(crossing, 0.0)
    expect figure.velocity.length() * ticks.length < 30.0
    highest = min(highest, figure.feet.y)
    lowest = max(lowest, figure.feet.y)
  }

  expect crossing.threads == 2 and highest < -85.0 and lowest > 200.0
}

test "her feet sink with the birds as they tire" {
  night = Night { title: "", herdsman: Vector { x: 90_000.0 }, seconds_until_dawn: 60 }
  var crossing = Crossing(night), figure = Figure(crossing), deepest = 0.0

  // Landing tires a bird, and it sags by about ten units where a fresh one sags by three.
  for tick in 0..330 {
    _ = crossing.tick(Intent { leaps: tick == 240 })
    figure.follow(crossing, 0.0)
    if tick == 239 { expect 0.5 < figure.feet.y < 4.0 }
    deepest = max(deepest, figure.feet.y)
  }

  expect deepest > 5.0
}

test "when the night ends, she's clear of her last bird before it goes" {
  (x, seconds_until_dawn, ending) = each((1030.0, 60, Ending.met), (90_000.0, 3, Ending.dawn))
  night = Night { title: "", herdsman: Vector { x }, seconds_until_dawn }
  var crossing = Crossing(night), figure = Figure(crossing)
  while not crossing.is_over() {
    _ = crossing.tick(Intent {})
    figure.follow(crossing, 0.0)
  }

  (stood_at, perch) = (copy figure.feet, copy crossing.steps[crossing.steps.size - 1].place)
  expect crossing.phase == :over(ending) and perch.distance_to(stood_at) < 20.0
  for _ in 0..120 {
    _ = crossing.tick(Intent {})
    figure.follow(crossing, 0.0)
    is_held = crossing.flock.birds.any(bird => bird.position == perch)
    expect is_held or figure.feet.distance_to(stood_at) > 25.0
  }

  expect crossing.flock.birds.all(bird => bird.is_free())
}
