// The hints keep clear of her and of the arrows.
import test_tabs { TestColor, css }
import ../aiming { aim_camera, frame_of_weaver }
import ../draw/guides
import ../layout { Covers }
import ../vector { Vector }
import ./tabs { frame_of, open_game, shown }
import ./twin { Twin, one_frame }

with test_tabs

test "the seventh night's hint doesn't hide the arrow to its first star" {
  set_time_limit(120s)
  (width, height) = each((1280, 720), (568, 320), (320, 568))
  tab = open_game(window: (width, height))
  tab.click(css("#night-7"))
  var run = Twin(tab, 7)
  run.watch(1s)

  scene = run.scene
  hint = frame_of(tab, ".advice")
  point = guides.bearing(scene.camera, scene.crossing.night.stars[0], Covers { hint })
    else panic("there's no arrow")

  expect hint.size.y > 20.0 and point.y - 30.0 > hint.far_corner().y
  expect tab.color_at(css("canvas"), point.x, point.y)
    == TestColor { r: 255, g: 214, b: 138, a: 255 }
}

// The hint is whole, and above both her hair, which is 88 units from her feet, and any arrow.
fn expect_hint_is_clear(run: Twin) {
  (tab, scene) = (run.tab, run.scene)
  hint = frame_of(tab, ".advice")
  expect hint.corner.x >= 0.0 and hint.far_corner().x <= scene.camera.screen.x
  expect scene.camera.to_screen(scene.figure.feet - Vector { y: 88.0 }).y > hint.far_corner().y

  // The star's arrow is drawn over his.
  has_button = scene.crossing.night.kind() == :lanterns
  covers = Covers { hint, buttons: if has_button { frame_of(tab, ".thumb") } else { none } }
  goal = scene.crossing.stars.next() else scene.crossing.night.herdsman
  arrow = guides.arrow_to(scene.camera, goal, covers, frame_of_weaver(scene)) else return
  expect arrow.y - 30.0 > hint.far_corner().y
  expect tab.color_at(css("canvas"), arrow.x, arrow.y).r > 220
}

test "after she misses the seventh night's second rift, the hint covers neither her nor an arrow" {
  set_time_limit(240s)
  tab = open_game(window: (568, 320))
  tab.click(css("#night-7"))
  var run = Twin(tab, 7)
  while run.scene.crossing.phase is not :falling(_) {
    run.point_toward(run.scene.crossing.stars.next() else panic("no star"))
    ahead = run.scene.crossing.weaver.position + run.scene.crossing.weaver.velocity() * 0.5
    if run.scene.crossing.stars_held() < 10
        and run.scene.crossing.can_leap()
        and run.scene.crossing.night.is_stormy_at(ahead) {
      run.leap()
    }

    run.watch(400ms)
  }

  // She misses it once in each window, with nothing steering her.
  expect run.scene.crossing.stars_held() == 10
  tab.press("down")
  run.controls.hold_key("ArrowDown")
  run.controls.release_key("ArrowDown")
  for (width, height) in [(568, 320), (667, 375), (844, 390)] {
    while run.scene.crossing.phase == :running { run.watch(one_frame) }
    tab.resize(width, height)
    aim_camera(edit run.scene, 0.0, Vector { x: F64(width), y: F64(height) }, :run(Covers {}))
    while run.scene.crossing.phase is :falling(_) { run.watch(one_frame) }
    expect run.scene.crossing.weaver.heading.sin() > 0.8
    while run.scene.crossing.weaver.distance < 300.0 {
      expect shown(tab, ".advice") == "No bird will hold still there. Leap the gap, or go round."
      expect_hint_is_clear(run)
      run.watch(one_frame)
    }

    expect shown(tab, ".advice") == ""
  }
}

test "the sagging hint covers neither her nor an arrow as she runs and leaps down the screen" {
  set_time_limit(240s)
  (width, height) = each((320, 568), (568, 320))
  tab = open_game(window: (width, height), kind: :lanterns)
  tab.click(css("#night-1"))
  var run = Twin(tab, 1, kind: :lanterns), frames_down = 0
  while frames_down < 12 {
    below = run.scene.crossing.weaver.position + Vector { y: 100.0 }
    next = if run.scene.crossing.stars_held() < 2 { run.scene.crossing.stars.next() } else { none }
    run.point_toward(next else below)
    if frames_down == 4 { run.leap() }
    run.watch(one_frame)
    expect run.scene.crossing.phase is :waiting | :running
    if shown(tab, ".advice") != "The flock is sagging. Hold a steady line." { continue }
    expect_hint_is_clear(run)
    if run.scene.crossing.weaver.heading.sin() > 0.99 { frames_down += 1 }
  }
}

test "as she runs straight away from a star, a hint doesn't push her behind its arrow" {
  set_time_limit(120s)
  tab = open_game(window: (568, 320))
  tab.click(css("#night-1"))
  var run = Twin(tab, 1)
  tab.key_down("down")
  run.controls.hold_key("ArrowDown")
  run.watch(4s)
  for _ in 0..9 {
    run.watch(one_frame)
    expect_hint_is_clear(run)
  }

  // She's where the arrow would have been.
  scene = run.scene
  covers = Covers { hint: frame_of(tab, ".advice") }
  usual = guides.bearing(scene.camera, scene.crossing.night.stars[0], covers)
  expect usual is some(point) and frame_of_weaver(scene).has(point)
}
