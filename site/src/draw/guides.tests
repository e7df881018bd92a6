import ../fixtures { AnyWindow }

test "a bearing points at a place that's off the screen, and not at one that's on it" {
  camera = Camera { center: Vector {}, zoom: 1.0, screen: Vector { x: 876.0, y: 584.0 } }
  expect bearing(camera, Vector { x: 300.0 }, Covers {}) is none
  expect bearing(camera, Vector { x: 1600.0, y: 400.0 }, Covers {}) == Vector { x: 838.0, y: 392.0 }
  expect bearing(camera, Vector { y: -400.0 }, Covers {}) == Vector { x: 438.0, y: 92.0 }
}

test "whichever way it points, an arrow is on the screen, below the hint and clear of the buttons" (
  window: AnyWindow,
  hint_bottom: u8,
  way: u8,
) {
  screen = window.size()
  hint = Frame { corner: Vector {}, size: Vector { x: screen.x, y: F64(hint_bottom) } }
  buttons = Frame {
    corner: screen - Vector { x: 104.0, y: 158.0 },
    size: Vector { x: 88.0, y: 142.0 },
  }

  camera = Camera { center: Vector {}, zoom: 1.0, screen }
  place = Vector { x: F64(way).cos(), y: F64(way).sin() } * 3000.0
  point = bearing(camera, place, Covers { hint, buttons }) else panic("no arrow")
  expect 30.0 < point.x < screen.x - 30.0 and F64(hint_bottom) + 30.0 < point.y < screen.y - 30.0
  expect point.x + 30.0 < buttons.corner.x or point.y + 30.0 < buttons.corner.y
}

test "an arrow steps aside for her under a hint, and no other arrow moves" (way: u8, across: u8) {
  screen = each(Vector { x: 568.0, y: 320.0 }, Vector { x: 320.0, y: 568.0 })
  hint = Frame { corner: Vector {}, size: Vector { x: screen.x, y: 90.0 } }
  middle = Vector { x: screen.x * (0.3 + 0.4 * F64(across) / 255.0), y: 116.0 }
  size = Vector { x: 46.0, y: 46.0 }
  weaver = Frame { corner: middle - size / 2.0, size }

  camera = Camera { center: Vector {}, zoom: 1.0, screen }
  place = Vector { x: F64(way).cos(), y: F64(way).sin() } * 3000.0
  usual = bearing(camera, place, Covers { hint }) else panic("no arrow")
  point = arrow_to(camera, place, Covers { hint }, weaver) else panic("no arrow")
  expect point.distance_to(middle) > 39.9 and point.y == usual.y and point.x > 30.0
  expect point == usual or usual.distance_to(middle) < 57.0

  // Gauges that come down as far don't push her there, so it stays where it is.
  expect arrow_to(camera, place, Covers { gauges: hint }, weaver) == usual
}
