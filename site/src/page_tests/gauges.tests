// The gauges and the flock's marks.
import test_tabs { BoundingBox, css, wait }
import ../vector { Vector }
import ./tabs { is_inside, open_game, shown, stars_and_birds }
import ./twin { Twin, gentle_run }

with test_tabs

test "the gauges start full, with a mark for each of the forty" {
  set_time_limit(120s)
  tab = open_game()
  tab.click("Step onto the sky")
  expect shown(tab, ".gauges h2") == "Night 1 The Arch"
  expect tab.texts(css(".gauges dd")) == ["0 of 3", "3 of 3", "50 s"]
  expect shown(tab, "#strength") == "Flock's strength 100%" and tab.count(css(".marks i")) == 40
  expect shown(tab, ".advice")
    == "Run through the stars to the herdsman. Curve gently, so the magpies can keep up."

  // Nineteen steps are ready for her before she sets off.
  wait(1800ms)
  expect tab.count(css(".marks .holding")) == 19 and tab.count(css(".marks .racing")) == 21
}

test "the flock's strength is that of the ten birds that three lanterns leave" {
  set_time_limit(120s)
  tab = open_game(kind: :lanterns)
  tab.click("Step onto the sky")
  var run = Twin(tab, 1, kind: :lanterns)
  run.steer(gentle_run)
  birds = run.scene.crossing.flock.birds
  strength = (birds.filter(bird => bird.lantern is none).sum(bird => bird.strength) * 10.0).round()
  expect shown(tab, "#bridge, #strength") == "10 birds|Flock's strength {strength}%"
  expect birds.sum(bird => bird.strength) * 2.5 > strength + 5.0
}

test "after a trade, the spent bird's mark is short and green, and the freed bearer's isn't green" {
  set_time_limit(120s)
  tab = open_game(kind: :lanterns)
  tab.click(css("#night-2"))

  // She gathers every star, and then runs wide of him until a bird is spent.
  var run = Twin(tab, 2, kind: :lanterns)
  var before = copy run.scene.crossing.flock.birds
  while not run.scene.crossing.flock.birds.any(bird => bird.is_bearer() and bird.strength < 0.1) {
    expect not run.scene.crossing.is_over()
    before = run.scene.crossing.flock.birds
    run.chase_star(Vector { x: 9000.0, y: -1500.0 })
  }

  var traded = 0
  for id, bird in run.scene.crossing.flock.birds {
    if bird.lantern == before[id].lantern { continue }
    mark = css(".marks i:nth-child({id + 1})")
    expect (tab.attribute(mark, "class") == "bearing") == bird.is_bearer()
    expect (tab.bounding_box(mark).height < 6.0) == bird.is_bearer()
    traded += 1
  }

  expect traded >= 2 and tab.count(css(".marks .bearing")) == 30
  expect stars_and_birds(tab) == "5 of 5|10 birds"
}

test "on a phone, the gauges and the buttons keep clear of each other" {
  set_time_limit(120s)
  tab = open_game(window: (340, 640), has_touch: true)
  tab.tap("Step onto the sky")
  parts = [".gauges dl", ".gauges button", ".sound", ".advice", ".roll", ".leap"]
  boxes = parts.map(part => tab.bounding_box(css(part)))
  for i, box in boxes {
    expect is_inside(box, 340, 640)
    expect not boxes[..i].any(other => other.overlaps(box))
  }
}

test "on the smallest phones, the two buttons, the map, the marks and the gauges keep clear" {
  set_time_limit(120s)
  tab = open_game(has_touch: true, kind: :lanterns)
  tab.tap(css("#night-3"))
  for (width, height) in [(320, 568), (568, 320), (361, 568), (601, 320), (601, 900)] {
    tab.resize(width, height)
    parts = ".gauges dl > div, .gauges button, .sound, .advice, .roll, .leap, .let-go"
    side = min(F64(width) * 0.3, F64(height) * 0.27)
    map = BoundingBox {
      x: 14.0,
      y: F64(height) - 14.0 - side * 0.66,
      width: side,
      height: side * 0.66,
    }

    boxes = tab.bounding_boxes(css(parts)) + [map]
    expect boxes.size == 11
    for i, box in boxes {
      expect is_inside(box, width, height) and not boxes[..i].any(other => other.overlaps(box))
    }
  }
}
