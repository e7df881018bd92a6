import ./crossing { Intent }
import ./fixtures { run_to, three_in_a_row, wall }
import ./night { Night }

test "fresh bearers don't count toward the flock's strength, or hold back the hint that it's sagging" {
  (distance, percent, hint) = each(
    (2400.0, 62.0, ""),
    (3000.0, 42.0, ""),
    (3100.0, 39.0, "The flock is sagging. Hold a steady line."),
  )

  var crossing = Crossing(three_in_a_row())
  run_to(edit crossing, distance)
  expect (crossing.flock.strength() * 100.0).round() == percent and advice(crossing) == hint
  expect crossing.flock.birds.all(bird => bird.strength >= 0.1)
}

// Returns how many steps were waiting on the tick before she fell.
fn run_until_fall(edit crossing: Crossing, turns_from: F64? = none) -> Int {
  loop {
    waiting = crossing.waiting_steps().size
    is_turning = turns_from is some(from) and crossing.weaver.distance >= from
    if crossing.tick(Intent { turn: if is_turning { 1.0 } else { 0.0 } }).has(:fell) {
      return waiting
    }

    expect not crossing.is_over()
  }
}

test "a fall while steps wait is put down to too few birds, though it frees a lantern's bearers" {
  var crossing = Crossing(three_in_a_row(birds_to_a_lantern: 12))
  expect run_until_fall(edit crossing) > 0 and crossing.weaver.distance.round() == 1286.0
  expect crossing.stars_held() == 2 and crossing.waiting_steps().is_empty()
  while crossing.phase != :running or crossing.weaver.distance < 300.0 {
    expect advice(crossing) == "Too few birds! Turn gently, or let a lantern go."
    crossing.let_go_of_lantern()
    _ = crossing.tick(Intent {})
    expect not crossing.is_over()
  }

  expect advice(crossing) == ""
}

test "a fall with no step waiting is too sudden, with a lantern or without" {
  var crossing = Crossing(three_in_a_row(birds_to_a_lantern: each(some(10), none)))
  expect run_until_fall(edit crossing, turns_from: 500.0) == 0
  expect crossing.weaver.distance.is_near(697.0, 1.0)
  expect advice(crossing) == "Too sudden! The birds guessed wrong."
}

test "a fall at a storm is put down to the storm, even while steps wait" {
  var crossing = Crossing(Night { ..three_in_a_row(), storms: [wall(1800.0, 55.0)] })
  expect run_until_fall(edit crossing) > 0
  expect advice(crossing) == "No bird will hold still there. Leap the gap, or go round."
}
