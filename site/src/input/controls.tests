import math { pi }

const still_camera = Camera { center: Vector {}, zoom: 1.0, screen: Vector { x: 800.0, y: 600.0 } }

fn turn_after(edit controls: Controls, count: Int, heading: F64 = 0.0) -> F64 {
  weaver = Weaver { position: Vector {}, heading, distance: 1000.0 }
  for _ in 1..count { _ = controls.intent(weaver, still_camera) }
  controls.intent(weaver, still_camera).turn
}

test "Up turns her toward the top of the screen, whichever way she's running" {
  var controls = Controls()
  controls.hold_key("ArrowUp")
  expect turn_after(edit controls, 120) < -0.8
  expect turn_after(edit controls, 120, heading: pi) > 0.8
  expect turn_after(edit controls, 120, heading: -pi / 2.0).abs() < 0.01
}

test "a tap is gentle, and opposite keys cancel out" {
  var controls = Controls()
  controls.hold_key("KeyS")
  expect 0.1 < turn_after(edit controls, 6) < 0.3
  controls.hold_key("ArrowUp")
  expect turn_after(edit controls, 120).abs() < 0.01
}

test "she turns toward the pointer, unless it's on top of her or a key has taken over" {
  var controls = Controls()
  controls.follow(Pointer { point: Vector { x: 600.0, y: 500.0 } })
  expect turn_after(edit controls, 120).is_near(0.55, 0.01)
  controls.hold_key("KeyD")
  controls.release_key("KeyD")
  expect turn_after(edit controls, 120).abs() < 0.01
  controls.follow(Pointer { point: Vector { x: 400.0, y: 320.0 } })
  expect turn_after(edit controls, 120).abs() < 0.01
}

test "a leap is remembered briefly" {
  var controls = Controls()
  weaver = Weaver { position: Vector {}, heading: 0.0 }
  controls.leap()
  for tick in 0..20 {
    expect controls.intent(weaver, still_camera).leaps == (tick < 9)
  }
}

test "only the first finger steers, and she runs straight once it's lifted" {
  var controls = Controls()
  first = Pointer { point: Vector { x: 600.0, y: 500.0 }, finger: 7 }
  second = Pointer { point: Vector { x: 600.0, y: 100.0 }, finger: 8 }
  controls.press(first)
  expect controls.leap_ticks == 0
  controls.press(second)
  expect controls.leap_ticks > 0
  controls.lift(second)
  expect turn_after(edit controls, 120).is_near(0.55, 0.01)
  controls.lift(first)
  expect turn_after(edit controls, 120).abs() < 0.01
}

test "a pause leaves no break in the curve that the mouse is steering" {
  var controls = Controls()
  controls.follow(Pointer { point: Vector { x: 600.0, y: 500.0 } })
  _ = turn_after(edit controls, 120)
  controls.pause()
  controls.notice(Pointer { point: Vector { x: 600.0, y: 100.0 }, finger: 7 })
  controls.resume()
  expect turn_after(edit controls, 1).is_near(0.55, 0.01)
}

type Finger = Int where 1 <= it <= 4
type Touch = lands_or_lifts(Finger) | moves(Finger) | pause

test "whatever the fingers do, the one that has been on the sky longest steers, from where it is" (
  touches: List<Touch>,
) {
  // When each finger that's down landed, and where it is. A pause voids the earlier landings.
  var controls = Controls(), down = Map<Int, (Int, Vector)>(), last_pause = -1
  for time, touch in touches {
    point = Vector { x: F64(time) }
    var leaps = false
    match touch {
      :lands_or_lifts(finger) => if down.swap_remove(finger) is none {
        leaps = down.any((_, (landing, _)) => landing > last_pause)
        down[finger] = (time, point)
        controls.press(Pointer { point, finger })
      } else {
        controls.lift(Pointer { point, finger })
      }
      :moves(finger) => {
        if edit down.get(finger) is some(it) { it.1 = point }
        controls.follow(Pointer { point, finger })
      }
      :pause => {
        last_pause = time
        controls.pause()
        controls.resume()
      }
    }

    oldest = down.values().filter(it => it.0 > last_pause).min_by(it => it.0)
    expect controls.pointer()?.point == oldest.map(it => it.1)
    expect (controls.leap_ticks > 0) == leaps
    _ = turn_after(edit controls, leap_memory_ticks)
  }
}
