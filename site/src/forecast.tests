import ./vector { Vector }

// How far her path strays from the eighth step of a forecast, if she turns by `before` until the
// forecast is made, and by `after` from then on.
fn miss(before: F64, after: F64) -> F64 {
  var weaver = Weaver { position: Vector {}, heading: 0.0 }, forecast = Forecast {}
  for _ in 0..180 {
    weaver.run(before, 0.0)
    forecast.watch(weaver)
  }

  step = forecast.steps(weaver)[7]
  while distance_ahead(weaver, step.number) > 0.0 { weaver.run(after, 0.0) }
  weaver.position.distance_to(step.place)
}

test "on a straight run, they expect a step every 32 units" {
  weaver = Weaver { position: Vector { x: 5.0, y: 7.0 }, heading: 0.0, distance: 40.0 }
  steps = Forecast {}.steps(weaver)
  expect steps.size == 19
  expect steps[0] == Foothold { number: 2, place: Vector { x: 29.0, y: 7.0 } }
  expect steps[18] == Foothold { number: 20, place: Vector { x: 605.0, y: 7.0 } }
}

test "they read a steady curve to within a step, and miss a sudden turn by several" {
  expect miss(0.0, 0.0) < 4.0
  expect miss(0.5, 0.5) < 12.0 and miss(-0.5, -0.5) < 12.0
  expect miss(0.5, -0.5) > 5.0 * stride
}

test "their doubt dies away once she holds a curve" {
  weaver = Weaver { position: Vector {}, heading: 0.0, bend: tightest_bend }
  var forecast = Forecast {}
  expect forecast.doubt(weaver) == 1.0
  for _ in 0..120 { forecast.watch(weaver) }
  expect forecast.doubt(weaver) < 0.05
}
