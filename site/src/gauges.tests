import ./crossing { Intent }
import ./night { Night }
import ./vector { Vector }

fn straight_sky(birds_to_a_lantern: Size?) -> Night {
  Night {
    title: "Three in a row",
    herdsman: Vector { x: 4800.0 },
    stars: [400.0, 800.0, 1200.0].map(x => Vector { x }),
    seconds_until_dawn: 600,
    birds_to_a_lantern,
  }
}

fn run_to(edit crossing: Crossing, distance: F64) {
  while crossing.weaver.distance < distance { expect not crossing.tick(Intent {}).has(:fell) }
}

test "fresh bearers don't count toward the flock's strength, or hold back the hint that it's sagging" {
  (distance, percent, hint) = each(
    (2400.0, 62.0, ""),
    (3000.0, 42.0, ""),
    (3100.0, 39.0, "The flock is sagging. Hold a steady line."),
  )

  var crossing = Crossing(straight_sky(10))
  run_to(edit crossing, distance)
  expect (crossing.flock.stamina() * 100.0).round() == percent and advice(crossing) == hint
  expect crossing.flock.birds.all(bird => bird.stamina >= 0.1)
}
