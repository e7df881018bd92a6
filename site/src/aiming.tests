import ./crossing { Intent }
import ./fixtures { AnyWindow, piloted }
import ./layout { Covers }
import ./night { Night }
import ./nights
import ./pilot { Pilot }
import ./ticks

test "six seconds after any night's meeting, every star is lit and on the screen, clear of the card" {
  // Each is a screen, and the far corner of the part that the card leaves free.
  wide = (Vector { x: 1280.0, y: 720.0 }, Vector { x: 920.0, y: 720.0 })
  tall = (Vector { x: 390.0, y: 800.0 }, Vector { x: 390.0, y: 470.0 })
  for number in 1..=nights.count {
    for (screen, corner) in [wide, tall] {
      var scene = piloted(number, screen: screen)
      for _ in 0..360 {
        _ = scene.tick(Intent {})
        aim_camera(edit scene, ticks.length, screen, :finale(none, none))
      }

      figure = scene.constellation else panic("she didn't get across")
      expect scene.share_lit() == 1.0 and figure.stars.size > 80
      for star in figure.stars {
        point = scene.camera.to_screen(star)
        expect 0.0 < point.x < corner.x and 0.0 < point.y < corner.y
      }
    }
  }
}

test "however tall the card is, every star settles on the screen, clear of it and the sound button" (
  window: AnyWindow,
  extra_card: u8,
  night: nights.Number,
) {
  screen = window.size()

  // The card is placed as style.css places it.
  card_height = min(280.0 + F64(extra_card) * 0.8, screen.y - 16.0)
  card = if screen.x > screen.y {
    Vector { x: screen.x - 360.0, y: (screen.y - card_height) / 2.0 }
  } else {
    Vector { x: max(10.0, screen.x / 2.0 - 170.0), y: screen.y - card_height - 10.0 }
  }

  var scene = piloted(night, screen: screen).fully_lit()
  button = Frame {
    corner: Vector { x: screen.x - 56.0, y: 12.0 },
    size: Vector { x: 44.0, y: 44.0 },
  }

  aim_camera(edit scene, 60.0, screen, :finale(card, button))
  for step in scene.crossing.steps {
    point = scene.camera.to_screen(step.place)
    expect 0.0 < point.x < screen.x and 0.0 < point.y < screen.y
    expect point.x + 14.0 < card.x or point.y + 14.0 < card.y
    expect point.x + 28.0 < screen.x - 56.0 or point.y - 28.0 > 56.0
  }
}

test "behind the title, she and her ribbons never leave the room that its words leave" {
  (screen, corner, size) = each(
    ((1280.0, 720.0), (578.0, 50.0), (638.0, 500.0)),
    ((844.0, 390.0), (514.0, 10.0), (318.0, 290.0)),
    ((568.0, 320.0), (366.0, 10.0), (190.0, 220.0)),
    ((320.0, 568.0), (12.0, 390.0), (296.0, 72.0)),
  )

  (window, room) = (at(screen), Frame { corner: at(corner), size: at(size) })
  var scene = Scene(nights.numbered(2), window), pilot = Pilot()
  while scene.ending_to_show() is none {
    _ = scene.tick(pilot.decide(scene.crossing))
    _ = scene.pass(ticks.length)
    aim_camera(edit scene, ticks.length, window, :title(room))
    body = [scene.figure.feet, scene.figure.feet - Vector { y: 90.0 }]
    for place in scene.figure.ribbons.flat_map(ribbon => ribbon) + body {
      point = scene.camera.to_screen(place)
      expect room.corner.x < point.x < room.far_corner().x
      expect room.corner.y < point.y < room.far_corner().y
    }
  }
}

data Move { turn: i8, leaps: Bool, has_hint: Bool, frames: u8 }

fn expect_below_hint(screen: Vector, hint_height: u8, way: u8, moves: [Move]) {
  hint = Frame {
    corner: Vector { x: 16.0, y: 60.0 },
    size: Vector { x: screen.x - 32.0, y: 25.0 + F64(hint_height) / 2.0 },
  }

  var scene = Scene(Night { ..nights.numbered(3), heading: F64(way) }, screen)
  for move in moves {
    for frame in 0..Int(move.frames) / 3 {
      // These frames fall between the ticks.
      for _ in 0..scene.pass(0.04) {
        _ = scene.tick(Intent { turn: F64(move.turn) / 128.0, leaps: move.leaps and frame == 0 })
      }

      covers = if move.has_hint { Covers { hint } } else { Covers {} }
      aim_camera(edit scene, 0.04, screen, :run(covers))
      if not move.has_hint or scene.crossing.phase is not :waiting | :running { continue }

      // She's drawn ahead of her last tick, and her hair is up to 91 units above her feet. Just
      // after a fall she still leans back, which lowers its loops from their 82.5.
      hair = 91.0 - 82.5 * (1.0 - min(scene.figure.lean, 0.0).cos())
      feet = scene.figure.feet + scene.figure.velocity * scene.lead
      expect scene.camera.to_screen(feet - Vector { y: hair }).y > hint.far_corner().y
      expect scene.camera.shows(feet, 0.0)
    }
  }
}

test "however she waits, runs or leaps, she's on the screen and below any hint, in any window" (
  window: AnyWindow,
  hint_height: u8,
  way: u8,
  moves: [Move; 8],
) {
  expect_below_hint(window.size(), hint_height, way, moves)
}

test "she's below a hint as the thread sets her down, while she still leans back" {
  moves = [(0, false, 81), (73, false, 132), (-93, false, 78), (0, true, 111)].map(
    ((turn, has_hint, frames)) => Move {
      turn: i8(turn),
      leaps: false,
      has_hint,
      frames: u8(frames),
    }
  )

  expect_below_hint(Vector { x: 960.0, y: 404.0 }, 0, 26, moves)
}

test "a hint that she's already below leaves the view as it is" {
  screen = Vector { x: 568.0, y: 320.0 }
  hint = Frame { corner: Vector { x: 16.0, y: 62.0 }, size: Vector { x: 536.0, y: 46.0 } }
  var hinted = Scene(nights.numbered(1), screen), bare = Scene(nights.numbered(1), screen)
  for _ in 0..360 {
    _ = hinted.tick(Intent {})
    _ = bare.tick(Intent {})
    aim_camera(edit hinted, ticks.length, screen, :run(Covers { hint }))
    aim_camera(edit bare, ticks.length, screen, :run(Covers {}))
    expect hinted.camera.center.distance_to(bare.camera.center) < 1e-6
    expect hinted.camera.zoom == bare.camera.zoom
  }
}

fn at(pair: (F64, F64)) -> Vector { Vector { x: pair.0, y: pair.1 } }
