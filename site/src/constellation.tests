import ./crossing { Arrival, Intent }
import ./fixtures { open_sky, piloted, walled }
import ./night { Night }

fn step(x: Int, y: Int, arrival: Arrival = :stride) -> Step {
  Step { place: Vector { x: F64(x), y: F64(y) }, heading: 0.0, arrival }
}

test "lines run from corner to corner, and break at a fall" {
  corner = [step(0, 0), step(100, 10), step(200, 0), step(200, 100), step(200, 200)]
  expect join_up(corner) == [Line { from: 0, to: 2 }, Line { from: 2, to: 4 }]

  fall = [step(0, 0), step(100, 0), step(200, 0), step(100, 0, arrival: :thread), step(300, 0)]
  expect join_up(fall) == [Line { from: 0, to: 2 }, Line { from: 3, to: 4 }]
  expect join_up([]).is_empty() and join_up([step(0, 0)]).is_empty()
}

fn likeness_of(points: [(Int, Int)]) -> Text {
  steps = points.map(((x, y)) => step(x * 100, y * 100))
  likeness(steps.map(it => it.place), join_up(steps))
}

test "a figure is named for its shape" {
  expect likeness_of([]) == "Needle" and likeness_of([(0, 0), (4, 0), (9, 0)]) == "Needle"
  expect likeness_of([(0, 0), (4, -3), (8, 0)]) == "Bow"
  expect likeness_of([(0, 0), (3, -3), (6, 3), (9, 0)]) == "Swallow"
  expect likeness_of([(0, 0), (2, 3), (4, 0), (6, 3), (8, 0), (10, 3)]) == "Dragon"
  expect likeness_of([(0, 0), (9, 0), (9, 9), (2, 9), (2, 3)]) == "Conch"
  expect likeness_of([(0, 0), (6, 0), (6, -3), (3, -3), (3, 3), (12, 3)]) == "Love Knot"
  expect likeness_of([(0, 0), (9, 0), (9, 3), (6, 3), (6, -3), (3, -3), (3, 3)]) == "Tangle"
}

// How a run to the east is named, if she leaps so many times and then weaves from side to side.
fn manner_of(leaps: Int = 0, weaving: F64 = 0.0, stars: List<Vector> = []) -> Text {
  var crossing = Crossing(Night { ..open_sky(), stars, seconds_until_dawn: 20 })
  while not crossing.is_over() {
    turn = weaving * (F64(crossing.ticks_run) / 10.0).sin()
    _ = crossing.tick(Intent { turn, leaps: crossing.leaps() < leaps })
  }

  manner(crossing)
}

test "a figure is named for how she ran" {
  expect manner_of(leaps: 5) == "Faithful" and manner_of(leaps: 6) == "Leaping"
  expect manner_of(weaving: 0.6) == "Wayward" and manner_of(weaving: 0.42) == "Jeweled"
  expect manner_of(weaving: 0.42, stars: [Vector { x: -900.0 }]) == "Silver"
}

test "the seventh night's stars lead her round a heart" {
  expect left_by(piloted(7).crossing).name == "The Jeweled Heart"
}

test "the footholds from before a fall become stars too" {
  var crossing = Crossing(Night { ..walled(700.0, 55.0), herdsman: Vector { x: 1030.0 } })

  // She runs into the rift, and leaps it on her second try.
  while not crossing.is_over() {
    _ = crossing.tick(Intent {
      leaps: crossing.threads == 2 and 580.0 < crossing.weaver.position.x < 590.0,
    })
  }

  // That's 0 to 640, then 256 to 576 once she's drawn back, and 832 to 960 beyond the rift.
  runs = [(0, 20), (8, 18), (26, 30)]
  strides = runs.flat_map(((first, last)) => List.filled_by(last - first + 1, i => first + i))
  figure = left_by(crossing)
  expect crossing.phase == :over(:met) and figure.name == "The Mended Needle"
  expect figure.stars.map(star => star.x.round()) == strides.map(it => F64(it) * 32.0)
}
