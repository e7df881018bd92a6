// How a night ends: the constellation, its card and its picture, and the two ways to fail.
import test_tabs { BrowserTab, TestColor, becomes_true, css, wait }
import ../aiming { aim_camera, overview }
import ../camera { Camera, Frame }
import ../png_reader { Picture, read_png }
import ../scene { Scene }
import ../vector { Vector }
import ./tabs { falls_at_the_rift, frame_of, open_game, run_up_to_the_rift, saved_atlas, shown }
import ./twin { Twin, gentle_run, one_frame }

with test_tabs

fn is_lit(tab: BrowserTab, point: Vector) -> Bool {
  tab.color_at(css("canvas"), point.x, point.y).r > 150
}

test "when she reaches the herdsman, every foothold lights up, and the card counts them" {
  set_time_limit(120s)
  tab = open_game()
  tab.click("Step onto the sky")
  var run = Twin(tab, 1)
  run.cross_the_arch()
  run.play(4s)

  steps = run.scene.crossing.steps
  expect shown(tab, ".meeting h2") == "The Faithful Bow"
  expect tab.texts(css(".meeting dd")) == ["{steps.size}", "3 of 3", "0", "16.9 s"]

  // The last few are behind the lovers.
  for step in steps[..steps.size - 3] {
    point = run.scene.camera.to_screen(step.place)
    expect is_lit(tab, point) and not is_lit(tab, point + Vector { y: 45.0 })
    expect point.x < tab.bounding_box(css(".meeting")).x
  }

  tab.click("Save picture")
  expect becomes_true(5s, () => tab.downloads().size == 1)
  download = tab.downloads()[0]
  expect download.name == "The Faithful Bow.png" and download.body[1..4] == "PNG".bytes

  tab.click("Next night")
  expect shown(tab, ".gauges h2") == "Night 2 The Winding River"
}

fn has_bird_over(scene: Scene, place: Vector) -> Bool {
  scene.crossing.flock.birds.any(
    bird => (bird.position + Vector { y: 4.0 }).distance_to(place) < 6.0
  )
}

test "once the stars light, birds pass behind them and behind the herdsman" {
  set_time_limit(120s)
  tab = open_game(pixel_ratio: 2.0)
  tab.click("Step onto the sky")
  var run = Twin(tab, 1)
  run.steer(gentle_run)
  run.play(8s)

  var behind_stars = 0, behind_him = 0
  figure = copy run.scene.constellation else panic("she didn't get across")

  // The birds' ring passes over the crimson blanket on his ox.
  blanket = run.scene.crossing.night.herdsman + Vector { x: 82.0, y: -41.0 }
  while behind_stars < 5 or behind_him < 2 {
    expect run.scene.seconds_since_end < 30.0
    run.play(one_frame)
    for star in figure.stars.filter(star => has_bird_over(run.scene, star)) {
      expect run.color_at(star).r > 200
      behind_stars += 1
    }

    if has_bird_over(run.scene, blanket) {
      // The edge of her glow tints it a little.
      color = run.color_at(blanket)
      expect 216 <= color.r <= 218 and 56 <= color.g <= 58
      behind_him += 1
    }
  }
}

// This way across the seventh night makes a tall constellation.
const short_way = [(600.0, -600.0), (700.0, -1100.0), (500.0, -600.0)]

test "the card, the sound button and a tall constellation with a long name keep clear, in any window" {
  set_time_limit(240s)
  tab = open_game(window: (320, 568))
  tab.click(css("#night-7"))
  var run = Twin(tab, 7)
  run.run_by(short_way)
  run.play(4s)
  figure = copy run.scene.constellation else panic("she didn't get across")
  name = css(".meeting h2")
  expect tab.texts(name) == ["The Mended Love Knot"] and tab.bounding_box(name).height > 60.0
  for (width, height) in [(320, 568), (568, 568), (569, 568), (844, 541), (568, 320)] {
    tab.resize(width, height)
    wait(4s)
    card = tab.bounding_box(css(".meeting"))
    window = Vector { x: F64(width), y: F64(height) }
    button = frame_of(tab, ".sound")
    expect not card.overlaps(tab.bounding_box(css(".sound")))
    aim_camera(edit run.scene, 60.0, window, :finale(Vector { x: card.x, y: card.y }, button))
    for i, star in figure.stars {
      // A bright star's points reach 14 pixels from its middle.
      point = run.scene.camera.to_screen(star)
      expect point.x + 14.0 < card.x or point.y + 14.0 < card.y
      expect point.x + 14.0 < button.corner.x or point.y - 14.0 > button.far_corner().y
      if figure.is_bright(i) and i < figure.stars.size - 1 { expect is_lit(tab, point) }
    }
  }
}

test "the seventh night's card has no Next night, and leads back to the first" {
  set_time_limit(240s)
  tab = open_game()
  tab.store(:local, "atlas", saved_atlas(List.filled_by(6, i => (i + 1, 0, 900))))
  tab.reload()
  tab.click("Go on to night 7")
  var run = Twin(tab, 7)
  run.run_by(short_way)
  run.play_to_card()
  expect tab.texts(css(".meeting button")) == ["Save picture", "Run again", "All nights"]
  expect tab.is_focused("All nights")
  tab.press("enter")
  expect shown(tab, ".choices .primary") == "Step onto the sky"
  tab.click("Step onto the sky")
  expect shown(tab, ".gauges h2") == "Night 1 The Arch"
}

// Returns the picture, and the view of the sky that it ought to have.
fn save_picture(run: Twin) -> (Picture, Camera) {
  run.tab.click("Save picture")
  expect becomes_true(1s, () => run.tab.downloads().size == 1)
  frame = Frame { corner: Vector { x: 112.5, y: 112.5 }, size: Vector { x: 1575.0, y: 840.0 } }
  camera = overview(run.scene.crossing, frame, Vector { x: 1800.0, y: 1200.0 })
  (read_png(run.tab.downloads()[0].body), camera)
}

test "a picture that's saved while the stars are lighting has them all lit, above its caption" {
  set_time_limit(120s)
  tab = open_game()
  tab.click("Step onto the sky")
  var run = Twin(tab, 1)
  run.cross_the_arch()
  (picture, camera) = save_picture(run)
  expect picture.width == 1800 and picture.height == 1200

  // The name is the only thing that's pure gold in the lower part of the picture.
  var caption_top = 1000
  while not List
      .filled_by(1800, x => picture.color_at(x, caption_top))
      .has(TestColor { r: 255, g: 214, b: 138, a: 255 }) {
    caption_top += 1
  }

  expect run.scene.crossing.steps.size == 96
  for step in run.scene.crossing.steps {
    point = camera.to_screen(step.place)
    (x, y) = (point.x.to_int_clamped(0, 1800), point.y.to_int_clamped(0, 1200))
    expect 100 < x < 1700 and 100 < y < caption_top - 50
    expect picture.color_at(x, y).r > 240 and picture.color_at(x, y + 120).r < 150
  }
}

test "the saved picture has her lanterns round the lovers, and the longer caption" {
  set_time_limit(120s)
  tab = open_game(pixel_ratio: 2.0, kind: :lanterns)
  tab.click("Step onto the sky")
  var run = Twin(tab, 1, kind: :lanterns)
  run.steer(gentle_run)
  run.play(9400ms)
  scene = run.scene
  expect tab.texts(css(".meeting dd"))[..2] == ["{scene.crossing.steps.size}", "3 of 3"]
  (picture, camera) = save_picture(run)
  for lantern in scene.crossing.flock.lanterns {
    point = camera.to_screen(lantern.position + Vector { x: 12.0 })
    color = picture.color_at(point.x.to_int_clamped(0, 1799), point.y.to_int_clamped(0, 1199))
    expect color.r > 200 and color.r > color.b + 80
  }

  // The plain caption doesn't reach this far to the left.
  expect List.filled_by(40, y => y + 1120).any(y => {
    List.filled_by(100, x => x + 480).any(x => picture.color_at(x, y).g > 200)
  })
}

test "with no leap she falls at the rift until her silk runs out, and can try again" {
  set_time_limit(120s)
  tab = open_game()
  run_up_to_the_rift(tab)
  expect falls_at_the_rift(tab)
  expect becomes_true(30s, () => tab.is_visible("Her silk ran out"))
  tab.press("enter")
  expect tab.texts(css(".gauges dd")) == ["0 of 5", "3 of 3", "55 s"]
}

test "if she never turns toward him, the sky pales, dawn ends the night, and nothing is recorded" {
  set_time_limit(120s)
  tab = open_game()
  tab.set_frame_rate(4)
  tab.click("Step onto the sky")
  wait(1s)
  midnight = tab.color_at(css("canvas"), 20.0, 420.0)
  wait(50s)
  expect shown(tab, ".low dd") == "1 s"
  expect tab.color_at(css("canvas"), 20.0, 420.0).r > midnight.r + 80
  wait(4s)
  expect tab.is_visible("Dawn came first")
  tab.click("All nights")
  expect shown(tab, "#night-1 small") == "Not yet crossed"
}
