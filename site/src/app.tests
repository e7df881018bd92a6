// The page as a whole. page_tests/ has a file for each of its other subjects.
import test_tabs { BoundingBox, BrowserTab, TestColor, becomes_true, css, wait }
import ./aiming { aim_camera, frame_of_weaver }
import ./draw/guides
import ./layout { Covers }
import ./magpie { Magpie }
import ./page_tests/tabs {
  frame_of, is_inside, open_game, shown, stars_and_birds, switch_is_at, tap_with,
}
import ./page_tests/twin { Twin, gentle_run, one_frame, swerving_run }
import ./vector { Vector }

with test_tabs

test "the page opens on a night sky, with the title over it" {
  set_time_limit(120s)
  tab = open_game()
  wait(600ms)
  sky = tab.color_at(css("canvas"), 20.0, 20.0)
  expect sky.a == 255 and sky.r < sky.b < 120
  expect tab.texts(css("h1")) == ["A Bridge of Forty Magpies"]
}

test "the gauges start full, with a mark for each of the forty" {
  set_time_limit(120s)
  tab = open_game()
  tab.click("Step onto the sky")
  expect shown(tab, ".gauges h2") == "Night 1 The Arch"
  expect tab.texts(css(".gauges dd")) == ["0 of 3", "3 of 3", "50 s"]
  expect shown(tab, "#strength") == "Flock's strength 100%" and tab.count(css(".marks i")) == 40
  expect shown(tab, ".advice")
    == "Run through the stars to the herdsman. Curve gently, so the magpies can keep up."

  // Nineteen steps are ready for her before she sets off.
  wait(1800ms)
  expect tab.count(css(".marks .holding")) == 19 and tab.count(css(".marks .racing")) == 21
}

// A magpie's black, white and blue are all darker or brighter than the sky.
fn has_bird_at(tab: BrowserTab, point: Vector) -> Bool {
  [2.0, 3.5, 5.0].any(
    down => not (60 < tab.color_at(css("canvas"), point.x, point.y + down).b < 160)
  )
}

test "in the middle of a run, the bridge, the map and the flock's strength are shown as they are" {
  set_time_limit(120s)
  tab = open_game()
  tab.click("Step onto the sky")
  var run = Twin(tab, 1)
  run.steer(swerving_run[..2])
  birds = run.scene.crossing.flock.birds
  strength = (birds.sum(bird => bird.strength) * 2.5).round()
  expect strength < 85.0 and shown(tab, "#strength") == "Flock's strength {strength}%"

  bridge =
    birds.filter(bird => bird.is_in_place() and run.scene.camera.shows(bird.position, -120.0))
  expect bridge.size > 12
  for bird in bridge {
    expect has_bird_at(tab, run.scene.camera.to_screen(bird.position + Vector { y: bird.sag }))
  }

  expect run.shows_her_on_map()
}

// The sky changes color slowly, but a magpie's black is right beside its white and blue.
fn has_plumage_at(tab: BrowserTab, point: Vector) -> Bool {
  var darkest = 255, brightest = 0
  for down in [3.0, 0.0, 6.0, -3.0] {
    for across in [0.0, -3.0, 3.0] {
      blue = tab.color_at(css("canvas"), point.x + across, point.y + down).b
      darkest = min(darkest, blue)
      brightest = max(brightest, blue)
      if brightest - darkest > 70 { return true }
    }
  }

  false
}

test "all forty birds can be seen, whether they hold a foothold, race to one or wait for one" {
  set_time_limit(120s)
  tab = open_game()
  tab.click("Step onto the sky")
  var run = Twin(tab, 1)
  run.steer(swerving_run[..2])
  birds = run.scene.crossing.flock.birds
  expect birds.count(bird => bird.is_free()) > 5
  expect birds.count(bird => not bird.is_free() and not bird.is_in_place()) > 3

  points = birds.map(bird => run.scene.camera.to_screen(bird.position + Vector { y: bird.sag }))
  expect points.count(point => has_plumage_at(tab, point)) == 40

  // No bird is in the lower right of the window, and none is seen there.
  for x in [600.0, 650.0, 700.0] {
    for y in [300.0, 400.0, 500.0] { expect not has_plumage_at(tab, Vector { x, y }) }
  }
}

// Away from her ribbons, nothing else is as red as the mark. Its strokes are thin.
fn has_question_mark_over(run: Twin, bird: Magpie) -> Bool {
  [(8.0, -17.5), (8.0, -22.0), (10.5, -26.0)].any(((x, y)) => {
    color = run.color_at(bird.position + Vector { x, y: y + bird.sag })
    color.r > color.g + 60
  })
}

test "a bird that guessed wrong has a question mark over it, and the others have none" {
  set_time_limit(120s)
  tab = open_game()
  tab.click("Step onto the sky")
  var run = Twin(tab, 1)
  run.play(5600ms)
  run.aim(2.0)
  run.play(800ms)
  scene = run.scene
  birds = scene.crossing.flock.birds.filter(bird => {
    scene.camera.shows(bird.position, -40.0)
      and bird.position.distance_to(scene.figure.feet) > 150.0
  })

  expect 0 < birds.count(bird => bird.ticks_dazed > 0) < birds.size
  for bird in birds {
    expect has_question_mark_over(run, bird) == (bird.ticks_dazed > 0)
  }
}

test "she, the next star and a thundercloud are drawn where they are" {
  set_time_limit(120s)
  tab = open_game()
  tab.click(css("#night-2"))
  var run = Twin(tab, 2)
  run.play(3600ms)
  expect run.shows_her()
  expect run.color_at(Vector { x: 650.0, y: -430.0 }).r > 200

  // The cloud is purple out to its edge, 170 units from (700, 20), and the sky beyond it is blue.
  (inside, outside) = (Vector { x: 550.0, y: 20.0 }, Vector { x: 400.0, y: 20.0 })
  expect run.color_at(inside).r > run.color_at(inside).g
  expect run.color_at(outside).r < run.color_at(outside).g
}

test "a rift and the thread of the birds' guess are drawn where they are" {
  set_time_limit(120s)
  tab = open_game()
  tab.click(css("#night-3"))
  var run = Twin(tab, 3)
  run.play(3600ms)
  expect run.color_at(Vector { x: 892.0, y: -90.0 }).g < 15
  expect run.color_at(Vector { x: 790.0, y: -90.0 }).g > 30

  // No bird has come to the far end of the thread yet.
  steps = run.scene.crossing.forecast.steps(run.scene.crossing.weaver)
  thread = steps[17].place.blend(steps[18].place, 0.5)
  expect run.color_at(thread).r > run.color_at(thread + Vector { y: 12.0 }).r + 25
}

test "on a phone, the gauges and the buttons keep clear of each other" {
  set_time_limit(120s)
  tab = open_game(window: (340, 640), has_touch: true)
  tab.tap("Step onto the sky")
  parts = [".gauges dl", ".gauges button", ".sound", ".advice", ".roll", ".leap"]
  boxes = parts.map(part => tab.bounding_box(css(part)))
  for i, box in boxes {
    expect is_inside(box, 340, 640)
    expect not boxes[..i].any(other => other.overlaps(box))
  }
}

test "Start over, Run again and Next night keep the kind, even if another tab moves the switch" {
  set_time_limit(120s)
  tab = open_game(kind: :lanterns)
  tab.click("Step onto the sky")
  tab.store(:local, "wants_lanterns", "false")
  tab.click("Pause")
  tab.click("Start over")
  expect shown(tab, "#dawn") == "25 s"
  var run = Twin(tab, 1, kind: :lanterns)
  run.cross_the_arch()
  (button, dawn) = each(("Run again", "25 s"), ("Next night", "35 s"))
  tab.click(button)
  expect shown(tab, "#dawn") == dawn
  tab.click("Pause")
  tab.click("All nights")
  expect switch_is_at(tab) == "Plain" and shown(tab, "#night-1 small") == "Not yet crossed"
}

test "lanterns can be picked in a browser that can't save" {
  set_time_limit(120s)
  tab = open_game()
  tab.set_storage_full(true)
  tab.click("Lanterns")
  tab.click("Step onto the sky")
  expect shown(tab, "#dawn") == "25 s"
}

test "a star takes ten birds on the first night, dawn comes at 25 s, and she can try again" {
  set_time_limit(120s)
  tab = open_game(kind: :lanterns)
  expect tab.has_text(css(".title"), "Press X or Let go to give up the newest.")
  tab.click("Step onto the sky")
  expect tab.texts(css(".gauges dd")) == ["0 of 3", "3 of 3", "25 s", "40 birds"]

  // She waits for two seconds before she runs.
  wait(5600ms)
  expect stars_and_birds(tab) == "0 of 3|40 birds" and tab.count(css(".marks .bearing")) == 0
  wait(400ms)
  expect stars_and_birds(tab) == "1 of 3|30 birds" and tab.count(css(".marks .bearing")) == 10
  wait(20800ms)
  expect shown(tab, "#dawn") == "1 s"
  wait(2400ms)
  expect tab.is_visible("Dawn came first")
  for (width, height) in [(568, 320), (320, 568)] {
    tab.resize(width, height)
    expect not tab.bounding_box(css(".parting")).overlaps(tab.bounding_box(css(".sound")))
  }

  expect tab.stored_keys(:local) == ["wants_lanterns"]
  tab.click("Try again")
  expect tab.texts(css(".gauges dd")) == ["0 of 3", "3 of 3", "25 s", "40 birds"]
}

test "the flock's strength is that of the ten birds that three lanterns leave" {
  set_time_limit(120s)
  tab = open_game(kind: :lanterns)
  tab.click("Step onto the sky")
  var run = Twin(tab, 1, kind: :lanterns)
  run.steer(gentle_run)
  birds = run.scene.crossing.flock.birds
  strength = (birds.filter(bird => bird.lantern is none).sum(bird => bird.strength) * 10.0).round()
  expect shown(tab, "#bridge, #strength") == "10 birds|Flock's strength {strength}%"
  expect birds.sum(bird => bird.strength) * 2.5 > strength + 5.0
}

test "a hard turn with three lanterns drops her for want of birds, and the hint says so" {
  set_time_limit(120s)
  tab = open_game(kind: :lanterns)
  tab.click("Step onto the sky")
  var run = Twin(tab, 1, kind: :lanterns)
  run.steer(gentle_run)
  run.aim(-2.0)
  expect becomes_true(3s, () => stars_and_birds(tab) == "2 of 3|20 birds")
  expect shown(tab, ".advice") == "Too few birds! Turn gently, or let a lantern go."
}

test "after a trade, the spent bird's mark is short and green, and the freed bearer's isn't green" {
  set_time_limit(120s)
  tab = open_game(kind: :lanterns)
  tab.click(css("#night-2"))

  // She gathers every star, and then runs wide of him until a bird is spent.
  var run = Twin(tab, 2, kind: :lanterns)
  var before = copy run.scene.crossing.flock.birds
  while not run.scene.crossing.flock.birds.any(bird => bird.is_bearer() and bird.strength < 0.1) {
    expect not run.scene.crossing.is_over()
    before = run.scene.crossing.flock.birds
    run.chase_star(Vector { x: 9000.0, y: -1500.0 })
  }

  var traded = 0
  for id, bird in run.scene.crossing.flock.birds {
    if bird.lantern == before[id].lantern { continue }
    mark = css(".marks i:nth-child({id + 1})")
    expect (tab.attribute(mark, "class") == "bearing") == bird.is_bearer()
    expect (tab.bounding_box(mark).height < 6.0) == bird.is_bearer()
    traded += 1
  }

  expect traded >= 2 and tab.count(css(".marks .bearing")) == 30
  expect stars_and_birds(tab) == "5 of 5|10 birds"
}

test "X or Let go gives up one lantern for each press, however long it's held, but not in a pause" {
  set_time_limit(120s)
  key = each("x", "click", "tap", "enter")
  tab = open_game(has_touch: key == "tap", kind: :lanterns)
  tab.click("Step onto the sky")
  var run = Twin(tab, 1, kind: :lanterns)
  run.steer(gentle_run[..3])
  tab.press("escape")
  tab.press("x")
  tab.press("escape")
  wait(200ms)
  expect stars_and_birds(tab) == "2 of 3|20 birds"
  if key == "click" {
    tab.click("Let go")
  } else if key == "tap" {
    tab.tap("Let go")
  } else {
    if key == "enter" { tab.focus("Let go") }
    tab.key_down(key)
    for _ in 0..3 { tab.key_repeat(key) }
  }

  wait(200ms)
  expect stars_and_birds(tab) == "1 of 3|30 birds"
}

test "a plain crossing has no Let go button, and X does nothing in it" {
  set_time_limit(120s)
  tab = open_game()
  tab.click("Step onto the sky")
  wait(7s)
  tab.press("x")
  wait(200ms)
  expect stars_and_birds(tab) == "1 of 3" and not tab.is_visible("Let go")
}

test "a second finger on Let go gives up one lantern, with no leap, while the first goes on steering" {
  set_time_limit(120s)
  tab = open_game(window: (320, 568), has_touch: true, kind: :lanterns)
  tab.tap("Step onto the sky")
  var run = Twin(tab, 1, kind: :lanterns)
  run.play(5600ms)
  run.finger_down(315.0, 270.0)
  run.play(5s)
  expect stars_and_birds(tab) == "2 of 3|20 birds"

  tap_with(tab, "Let go", 2)
  run.scene.let_go_of_lantern()
  run.finger_move(315.0, 420.0)

  // A leap would have her in the air, and on a straighter way.
  for _ in 0..4 {
    run.play(600ms)
    expect stars_and_birds(tab) == "1 of 3|30 birds"
    expect run.shows_her()
  }
}

// A lantern's paper is orange on either side of its star.
fn has_lantern_at(run: Twin, place: Vector) -> Bool {
  [-12.0, 12.0].any(x => {
    color = run.color_at(place + Vector { x })
    color.r > 200 and color.b < 110
  })
}

test "lanterns are drawn with their bearers, and a step that waits differs from one with a bird coming" {
  set_time_limit(120s)
  tab = open_game(pixel_ratio: 2.0, kind: :lanterns)
  tab.click("Step onto the sky")
  var run = Twin(tab, 1, kind: :lanterns)
  run.steer(gentle_run[..4])
  run.play(1800ms)
  scene = run.scene
  flock = scene.crossing.flock
  expect flock.lanterns.size == 3
  for lantern in flock.lanterns { expect has_lantern_at(run, lantern.position) }
  for bird in flock.birds.filter(bird => bird.is_bearer()) {
    expect has_plumage_at(tab, scene.camera.to_screen(bird.position))
  }

  // A cross is bright in its middle, and a ring is hollow.
  waiting = scene.crossing.waiting_steps()[..5]
  coming = flock.birds.filter(bird => bird.ticks_to_arrive > 20).filter_map(bird => bird.foothold)
  expect not coming.is_empty()
  for step in waiting { expect run.color_at(step.place).b > 200 }
  for step in coming {
    expect run.color_at(step.place).b < 170
    expect run.color_at(step.place + Vector { y: 5.0 }).r > 150
  }
}

test "on the smallest phones, the two buttons, the map, the marks and the gauges keep clear" {
  set_time_limit(120s)
  tab = open_game(has_touch: true, kind: :lanterns)
  tab.tap(css("#night-3"))
  for (width, height) in [(320, 568), (568, 320), (361, 568), (601, 320), (601, 900)] {
    tab.resize(width, height)
    parts = ".gauges dl > div, .gauges button, .sound, .advice, .roll, .leap, .let-go"
    side = min(F64(width) * 0.3, F64(height) * 0.27)
    map = BoundingBox {
      x: 14.0,
      y: F64(height) - 14.0 - side * 0.66,
      width: side,
      height: side * 0.66,
    }

    boxes = tab.bounding_boxes(css(parts)) + [map]
    expect boxes.size == 11
    for i, box in boxes {
      expect is_inside(box, width, height) and not boxes[..i].any(other => other.overlaps(box))
    }
  }
}

test "the seventh night's hint doesn't hide the arrow to its first star" {
  set_time_limit(120s)
  (width, height) = each((1280, 720), (568, 320), (320, 568))
  tab = open_game(window: (width, height))
  tab.click(css("#night-7"))
  var run = Twin(tab, 7)
  run.watch(1s)

  scene = run.scene
  hint = frame_of(tab, ".advice")
  point = guides.bearing(scene.camera, scene.crossing.night.stars[0], Covers { hint })
    else panic("there's no arrow")

  expect hint.size.y > 20.0 and point.y - 30.0 > hint.far_corner().y
  expect tab.color_at(css("canvas"), point.x, point.y)
    == TestColor { r: 255, g: 214, b: 138, a: 255 }
}

// The hint is whole, and above both her hair, which is 88 units from her feet, and any arrow.
fn expect_hint_is_clear(run: Twin) {
  (tab, scene) = (run.tab, run.scene)
  hint = frame_of(tab, ".advice")
  expect hint.corner.x >= 0.0 and hint.far_corner().x <= scene.camera.screen.x
  expect scene.camera.to_screen(scene.figure.feet - Vector { y: 88.0 }).y > hint.far_corner().y

  // The star's arrow is drawn over his.
  has_button = scene.crossing.night.kind() == :lanterns
  covers = Covers { hint, buttons: if has_button { frame_of(tab, ".thumb") } else { none } }
  goal = scene.crossing.stars.next() else scene.crossing.night.herdsman
  arrow = guides.arrow_to(scene.camera, goal, covers, frame_of_weaver(scene)) else return
  expect arrow.y - 30.0 > hint.far_corner().y
  expect tab.color_at(css("canvas"), arrow.x, arrow.y).r > 220
}

test "after she misses the seventh night's second rift, the hint covers neither her nor an arrow" {
  set_time_limit(240s)
  tab = open_game(window: (568, 320))
  tab.click(css("#night-7"))
  var run = Twin(tab, 7)
  while run.scene.crossing.phase is not :falling(_) {
    run.point_toward(run.scene.crossing.stars.next() else panic("no star"))
    ahead = run.scene.crossing.weaver.position + run.scene.crossing.weaver.velocity() * 0.5
    if run.scene.crossing.stars_held() < 10
        and run.scene.crossing.can_leap()
        and run.scene.crossing.night.is_stormy_at(ahead) {
      run.leap()
    }

    run.watch(400ms)
  }

  // She misses it once in each window, with nothing steering her.
  expect run.scene.crossing.stars_held() == 10
  tab.press("down")
  run.controls.hold_key("ArrowDown")
  run.controls.release_key("ArrowDown")
  for (width, height) in [(568, 320), (667, 375), (844, 390)] {
    while run.scene.crossing.phase == :running { run.watch(one_frame) }
    tab.resize(width, height)
    aim_camera(edit run.scene, 0.0, Vector { x: F64(width), y: F64(height) }, :run(Covers {}))
    while run.scene.crossing.phase is :falling(_) { run.watch(one_frame) }
    expect run.scene.crossing.weaver.heading.sin() > 0.8
    while run.scene.crossing.weaver.distance < 300.0 {
      expect shown(tab, ".advice") == "No bird will hold still there. Leap the gap, or go round."
      expect_hint_is_clear(run)
      run.watch(one_frame)
    }

    expect shown(tab, ".advice") == ""
  }
}

test "the sagging hint covers neither her nor an arrow as she runs and leaps down the screen" {
  set_time_limit(240s)
  (width, height) = each((320, 568), (568, 320))
  tab = open_game(window: (width, height), kind: :lanterns)
  tab.click(css("#night-1"))
  var run = Twin(tab, 1, kind: :lanterns), frames_down = 0
  while frames_down < 12 {
    below = run.scene.crossing.weaver.position + Vector { y: 100.0 }
    next = if run.scene.crossing.stars_held() < 2 { run.scene.crossing.stars.next() } else { none }
    run.point_toward(next else below)
    if frames_down == 4 { run.leap() }
    run.watch(one_frame)
    expect run.scene.crossing.phase is :waiting | :running
    if shown(tab, ".advice") != "The flock is sagging. Hold a steady line." { continue }
    expect_hint_is_clear(run)
    if run.scene.crossing.weaver.heading.sin() > 0.99 { frames_down += 1 }
  }
}

test "as she runs straight away from a star, a hint doesn't push her behind its arrow" {
  set_time_limit(120s)
  tab = open_game(window: (568, 320))
  tab.click(css("#night-1"))
  var run = Twin(tab, 1)
  tab.key_down("down")
  run.controls.hold_key("ArrowDown")
  run.watch(4s)
  for _ in 0..9 {
    run.watch(one_frame)
    expect_hint_is_clear(run)
  }

  // She's where the arrow would have been.
  scene = run.scene
  covers = Covers { hint: frame_of(tab, ".advice") }
  usual = guides.bearing(scene.camera, scene.crossing.night.stars[0], covers)
  expect usual is some(point) and frame_of_weaver(scene).has(point)
}

fn is_let_go_dimmed(tab: BrowserTab) -> Bool { tab.count(css(".let-go.idle")) == 1 }

test "Let go is dimmed while she has no lantern, and takes a finger as it lands" {
  set_time_limit(120s)
  tab = open_game(has_touch: true, kind: :lanterns)
  tab.tap("Step onto the sky")
  wait(1s)
  expect is_let_go_dimmed(tab)
  wait(6s)
  expect not is_let_go_dimmed(tab) and shown(tab, "#stars") == "1 of 3"
  tab.finger_down("Let go", 20.0, 20.0)
  expect is_let_go_dimmed(tab) and shown(tab, "#stars") == "0 of 3"
}

test "neither a right click on Let go nor X with Ctrl, Alt or Meta gives up a lantern" {
  set_time_limit(120s)
  tab = open_game(kind: :lanterns)
  tab.click("Step onto the sky")
  wait(7s)
  tab.right_click("Let go")
  expect shown(tab, "#stars") == "1 of 3"
  for key in ["ctrl+x", "alt+x", "meta+x"] {
    tab.press(key)
    expect shown(tab, "#stars") == "1 of 3"
  }

  tab.press("x")
  expect shown(tab, "#stars") == "0 of 3"
}

test "the game keeps time at four frames a second, and runs at half speed at two" {
  set_time_limit(120s)
  (rate, dawn) = each((4, "32 s"), (2, "42 s"))
  tab = open_game()
  tab.set_frame_rate(rate)
  tab.click("Step onto the sky")
  wait(20s)
  expect shown(tab, "#dawn") == dawn
}

test "random use never breaks the page" {
  set_time_limit(120s)
  open_game().run_random_steps(40)
}
