// The page as a whole. page_tests/ has a file for each of its other subjects.
import test_tabs { BoundingBox, BrowserTab, TestColor, becomes_true, css, wait }
import ./aiming { aim_camera, frame_of_weaver, overview }
import ./camera { Camera, Frame }
import ./draw/guides
import ./layout { Covers }
import ./magpie { Magpie }
import ./night { Kind }
import ./page_tests/tabs {
  falls_at_the_rift, frame_of, is_inside, open_game, run_up_to_the_rift, saved_atlas, shown,
  stars_and_birds, switch_is_at, tap_with,
}
import ./page_tests/twin { Twin, gentle_run, one_frame, swerving_run }
import ./png_reader { Picture, read_png }
import ./scene { Scene }
import ./vector { Vector }

with test_tabs

test "the page opens on a night sky, with the title over it" {
  set_time_limit(120s)
  tab = open_game()
  wait(600ms)
  sky = tab.color_at(css("canvas"), 20.0, 20.0)
  expect sky.a == 255 and sky.r < sky.b < 120
  expect tab.texts(css("h1")) == ["A Bridge of Forty Magpies"]
}

test "the gauges start full, with a mark for each of the forty" {
  set_time_limit(120s)
  tab = open_game()
  tab.click("Step onto the sky")
  expect shown(tab, ".gauges h2") == "Night 1 The Arch"
  expect tab.texts(css(".gauges dd")) == ["0 of 3", "3 of 3", "50 s"]
  expect shown(tab, "#strength") == "Flock's strength 100%" and tab.count(css(".marks i")) == 40
  expect shown(tab, ".advice")
    == "Run through the stars to the herdsman. Curve gently, so the magpies can keep up."

  // Nineteen steps are ready for her before she sets off.
  wait(1800ms)
  expect tab.count(css(".marks .holding")) == 19 and tab.count(css(".marks .racing")) == 21
}

// A magpie's black, white and blue are all darker or brighter than the sky.
fn has_bird_at(tab: BrowserTab, point: Vector) -> Bool {
  [2.0, 3.5, 5.0].any(
    down => not (60 < tab.color_at(css("canvas"), point.x, point.y + down).b < 160)
  )
}

test "in the middle of a run, the bridge, the map and the flock's strength are shown as they are" {
  set_time_limit(120s)
  tab = open_game()
  tab.click("Step onto the sky")
  var run = Twin(tab, 1)
  run.steer(swerving_run[..2])
  birds = run.scene.crossing.flock.birds
  strength = (birds.sum(bird => bird.strength) * 2.5).round()
  expect strength < 85.0 and shown(tab, "#strength") == "Flock's strength {strength}%"

  bridge =
    birds.filter(bird => bird.is_in_place() and run.scene.camera.shows(bird.position, -120.0))
  expect bridge.size > 12
  for bird in bridge {
    expect has_bird_at(tab, run.scene.camera.to_screen(bird.position + Vector { y: bird.sag }))
  }

  expect run.shows_her_on_map()
}

// The sky changes color slowly, but a magpie's black is right beside its white and blue.
fn has_plumage_at(tab: BrowserTab, point: Vector) -> Bool {
  var darkest = 255, brightest = 0
  for down in [3.0, 0.0, 6.0, -3.0] {
    for across in [0.0, -3.0, 3.0] {
      blue = tab.color_at(css("canvas"), point.x + across, point.y + down).b
      darkest = min(darkest, blue)
      brightest = max(brightest, blue)
      if brightest - darkest > 70 { return true }
    }
  }

  false
}

test "all forty birds can be seen, whether they hold a foothold, race to one or wait for one" {
  set_time_limit(120s)
  tab = open_game()
  tab.click("Step onto the sky")
  var run = Twin(tab, 1)
  run.steer(swerving_run[..2])
  birds = run.scene.crossing.flock.birds
  expect birds.count(bird => bird.is_free()) > 5
  expect birds.count(bird => not bird.is_free() and not bird.is_in_place()) > 3

  points = birds.map(bird => run.scene.camera.to_screen(bird.position + Vector { y: bird.sag }))
  expect points.count(point => has_plumage_at(tab, point)) == 40

  // No bird is in the lower right of the window, and none is seen there.
  for x in [600.0, 650.0, 700.0] {
    for y in [300.0, 400.0, 500.0] { expect not has_plumage_at(tab, Vector { x, y }) }
  }
}

// Away from her ribbons, nothing else is as red as the mark. Its strokes are thin.
fn has_question_mark_over(run: Twin, bird: Magpie) -> Bool {
  [(8.0, -17.5), (8.0, -22.0), (10.5, -26.0)].any(((x, y)) => {
    color = run.color_at(bird.position + Vector { x, y: y + bird.sag })
    color.r > color.g + 60
  })
}

test "a bird that guessed wrong has a question mark over it, and the others have none" {
  set_time_limit(120s)
  tab = open_game()
  tab.click("Step onto the sky")
  var run = Twin(tab, 1)
  run.play(5600ms)
  run.aim(2.0)
  run.play(800ms)
  scene = run.scene
  birds = scene.crossing.flock.birds.filter(bird => {
    scene.camera.shows(bird.position, -40.0)
      and bird.position.distance_to(scene.figure.feet) > 150.0
  })

  expect 0 < birds.count(bird => bird.ticks_dazed > 0) < birds.size
  for bird in birds {
    expect has_question_mark_over(run, bird) == (bird.ticks_dazed > 0)
  }
}

test "she, the next star and a thundercloud are drawn where they are" {
  set_time_limit(120s)
  tab = open_game()
  tab.click(css("#night-2"))
  var run = Twin(tab, 2)
  run.play(3600ms)
  expect run.shows_her()
  expect run.color_at(Vector { x: 650.0, y: -430.0 }).r > 200

  // The cloud is purple out to its edge, 170 units from (700, 20), and the sky beyond it is blue.
  (inside, outside) = (Vector { x: 550.0, y: 20.0 }, Vector { x: 400.0, y: 20.0 })
  expect run.color_at(inside).r > run.color_at(inside).g
  expect run.color_at(outside).r < run.color_at(outside).g
}

test "a rift and the thread of the birds' guess are drawn where they are" {
  set_time_limit(120s)
  tab = open_game()
  tab.click(css("#night-3"))
  var run = Twin(tab, 3)
  run.play(3600ms)
  expect run.color_at(Vector { x: 892.0, y: -90.0 }).g < 15
  expect run.color_at(Vector { x: 790.0, y: -90.0 }).g > 30

  // No bird has come to the far end of the thread yet.
  steps = run.scene.crossing.forecast.steps(run.scene.crossing.weaver)
  thread = steps[17].place.blend(steps[18].place, 0.5)
  expect run.color_at(thread).r > run.color_at(thread + Vector { y: 12.0 }).r + 25
}

fn is_lit(tab: BrowserTab, point: Vector) -> Bool {
  tab.color_at(css("canvas"), point.x, point.y).r > 150
}

test "when she reaches the herdsman, every foothold lights up, and the card counts them" {
  set_time_limit(120s)
  tab = open_game()
  tab.click("Step onto the sky")
  var run = Twin(tab, 1)
  run.cross_the_arch()
  run.play(4s)

  steps = run.scene.crossing.steps
  expect shown(tab, ".meeting h2") == "The Faithful Bow"
  expect tab.texts(css(".meeting dd")) == ["{steps.size}", "3 of 3", "0", "16.9 s"]

  // The last few are behind the lovers.
  for step in steps[..steps.size - 3] {
    point = run.scene.camera.to_screen(step.place)
    expect is_lit(tab, point) and not is_lit(tab, point + Vector { y: 45.0 })
    expect point.x < tab.bounding_box(css(".meeting")).x
  }

  tab.click("Save picture")
  expect becomes_true(5s, () => tab.downloads().size == 1)
  download = tab.downloads()[0]
  expect download.name == "The Faithful Bow.png" and download.body[1..4] == "PNG".bytes

  tab.click("Next night")
  expect shown(tab, ".gauges h2") == "Night 2 The Winding River"
}

// Returns the picture, and the view of the sky that it ought to have.
fn save_picture(run: Twin) -> (Picture, Camera) {
  run.tab.click("Save picture")
  expect becomes_true(1s, () => run.tab.downloads().size == 1)
  frame = Frame { corner: Vector { x: 112.5, y: 112.5 }, size: Vector { x: 1575.0, y: 840.0 } }
  camera = overview(run.scene.crossing, frame, Vector { x: 1800.0, y: 1200.0 })
  (read_png(run.tab.downloads()[0].body), camera)
}

test "a picture that's saved while the stars are lighting has them all lit, above its caption" {
  set_time_limit(120s)
  tab = open_game()
  tab.click("Step onto the sky")
  var run = Twin(tab, 1)
  run.cross_the_arch()
  (picture, camera) = save_picture(run)
  expect picture.width == 1800 and picture.height == 1200

  // The name is the only thing that's pure gold in the lower part of the picture.
  var caption_top = 1000
  while not List
      .filled_by(1800, x => picture.color_at(x, caption_top))
      .has(TestColor { r: 255, g: 214, b: 138, a: 255 }) {
    caption_top += 1
  }

  expect run.scene.crossing.steps.size == 96
  for step in run.scene.crossing.steps {
    point = camera.to_screen(step.place)
    (x, y) = (point.x.to_int_clamped(0, 1800), point.y.to_int_clamped(0, 1200))
    expect 100 < x < 1700 and 100 < y < caption_top - 50
    expect picture.color_at(x, y).r > 240 and picture.color_at(x, y + 120).r < 150
  }
}

fn has_bird_over(scene: Scene, place: Vector) -> Bool {
  scene.crossing.flock.birds.any(
    bird => (bird.position + Vector { y: 4.0 }).distance_to(place) < 6.0
  )
}

test "once the stars light, birds pass behind them and behind the herdsman" {
  set_time_limit(120s)
  tab = open_game(pixel_ratio: 2.0)
  tab.click("Step onto the sky")
  var run = Twin(tab, 1)
  run.steer(gentle_run)
  run.play(8s)

  var behind_stars = 0, behind_him = 0
  figure = copy run.scene.constellation else panic("she didn't get across")

  // The birds' ring passes over the crimson blanket on his ox.
  blanket = run.scene.crossing.night.herdsman + Vector { x: 82.0, y: -41.0 }
  while behind_stars < 5 or behind_him < 2 {
    expect run.scene.seconds_since_end < 30.0
    run.play(one_frame)
    for star in figure.stars.filter(star => has_bird_over(run.scene, star)) {
      expect run.color_at(star).r > 200
      behind_stars += 1
    }

    if has_bird_over(run.scene, blanket) {
      // The edge of her glow tints it a little.
      color = run.color_at(blanket)
      expect 216 <= color.r <= 218 and 56 <= color.g <= 58
      behind_him += 1
    }
  }
}

// This way across the seventh night makes a tall constellation.
const short_way = [(600.0, -600.0), (700.0, -1100.0), (500.0, -600.0)]

test "the card, the sound button and a tall constellation with a long name keep clear, in any window" {
  set_time_limit(240s)
  tab = open_game(window: (320, 568))
  tab.click(css("#night-7"))
  var run = Twin(tab, 7)
  run.run_by(short_way)
  run.play(4s)
  figure = copy run.scene.constellation else panic("she didn't get across")
  name = css(".meeting h2")
  expect tab.texts(name) == ["The Mended Love Knot"] and tab.bounding_box(name).height > 60.0
  for (width, height) in [(320, 568), (568, 568), (569, 568), (844, 541), (568, 320)] {
    tab.resize(width, height)
    wait(4s)
    card = tab.bounding_box(css(".meeting"))
    window = Vector { x: F64(width), y: F64(height) }
    button = frame_of(tab, ".sound")
    expect not card.overlaps(tab.bounding_box(css(".sound")))
    aim_camera(edit run.scene, 60.0, window, :finale(Vector { x: card.x, y: card.y }, button))
    for i, star in figure.stars {
      // A bright star's points reach 14 pixels from its middle.
      point = run.scene.camera.to_screen(star)
      expect point.x + 14.0 < card.x or point.y + 14.0 < card.y
      expect point.x + 14.0 < button.corner.x or point.y - 14.0 > button.far_corner().y
      if figure.is_bright(i) and i < figure.stars.size - 1 { expect is_lit(tab, point) }
    }
  }
}

test "a crossing goes into the atlas, and is still there after a reload" {
  set_time_limit(120s)
  tab = open_game()
  expect shown(tab, "#night-1 small") == "Not yet crossed"
  tab.click(css("#night-1"))
  var run = Twin(tab, 1)
  run.cross_the_arch()
  expect tab.is_visible("A new constellation for your atlas")

  tab.reload()
  expect shown(tab, "#night-1 small") == "The Faithful Bow|3 of 3 stars, 16.9 s"
  expect tab.attribute(css("#night-1 line:first-child"), "x1") == "5"
  expect shown(tab, "#night-2 small") == "Not yet crossed"
  tab.click("Go on to night 2")
  expect shown(tab, "#stars") == "0 of 5"
}

test "a later night is saved under its own number" {
  set_time_limit(120s)
  tab = open_game()
  tab.click(css("#night-2"))
  var run = Twin(tab, 2)
  while not run.scene.crossing.is_over() { run.chase_star(copy run.scene.crossing.night.herdsman) }
  expect run.scene.crossing.phase == :over(:met)
  wait(4s)
  tab.click("All nights")
  expect shown(tab, "#night-1 small") == "Not yet crossed"
  expect shown(tab, "#night-2 small")
    .ends_with("|5 of 5 stars, {run.scene.crossing.seconds_run().to_fixed(1)} s")
}

test "a worse crossing leaves the atlas as it was" {
  set_time_limit(120s)
  tab = open_game()
  tab.store(:local, "atlas", saved_atlas([(1, 3, 930)]))
  tab.click(css("#night-1"))
  var run = Twin(tab, 1)
  run.cross_the_arch(headings: swerving_run)
  expect tab.is_visible("They meet, under a new constellation")
  crossing = run.scene.crossing
  expect crossing.birds_fooled > 0 and crossing.stars.in_sky().size > 0
  expect tab.texts(css(".meeting dd"))[1..3]
    == ["{3 - crossing.stars.in_sky().size} of 3", "{crossing.birds_fooled}"]
  tab.click("All nights")
  expect shown(tab, "#night-1 small") == "The Old Bow|3 of 3 stars, 15.5 s"
}

test "an atlas that can't be read counts as empty" {
  set_time_limit(120s)
  tab = open_game()
  tab.store(:local, "atlas", "not an atlas")
  tab.reload()
  expect tab.count(css("small", text: "Not yet crossed")) == 7
}

test "a best that no crossing could make counts as not yet crossed, and other nights keep theirs" {
  set_time_limit(240s)
  (kind, slot) = each((Kind.plain, "atlas"), (Kind.lanterns, "lantern_atlas"))
  tab = open_game(kind: kind)
  tab.store(:local, slot, saved_atlas([(1, -2, 900), (2, 99, 900), (3, 2, -600), (4, 0, 1200)]))
  tab.reload()
  for night in 1..=3 {
    expect shown(tab, "#night-{night} small") == "Not yet crossed"
  }

  expect shown(tab, "#night-4 small") == "The Old Bow|0 of 7 stars, 20.0 s"
  expect tab.is_visible("Step onto the sky")

  // This way passes between the stars and the clouds.
  tab.click(css("#night-2"))
  var run = Twin(tab, 2, kind: kind)
  run.run_by([(700.0, -250.0), (1950.0, -380.0), (3300.0, -240.0)])
  run.play_to_card()
  tab.reload()
  expect shown(tab, "#night-2 small")
    .ends_with("|0 of 5 stars, {run.scene.crossing.seconds_run().to_fixed(1)} s")
  expect shown(tab, "#night-4 small") == "The Old Bow|0 of 7 stars, 20.0 s"
}

test "with no leap she falls at the rift until her silk runs out, and can try again" {
  set_time_limit(120s)
  tab = open_game()
  run_up_to_the_rift(tab)
  expect falls_at_the_rift(tab)
  expect becomes_true(30s, () => tab.is_visible("Her silk ran out"))
  tab.press("enter")
  expect tab.texts(css(".gauges dd")) == ["0 of 5", "3 of 3", "55 s"]
}

test "if she never turns toward him, the sky pales, dawn ends the night, and nothing is recorded" {
  set_time_limit(120s)
  tab = open_game()
  tab.set_frame_rate(4)
  tab.click("Step onto the sky")
  wait(1s)
  midnight = tab.color_at(css("canvas"), 20.0, 420.0)
  wait(50s)
  expect shown(tab, ".low dd") == "1 s"
  expect tab.color_at(css("canvas"), 20.0, 420.0).r > midnight.r + 80
  wait(4s)
  expect tab.is_visible("Dawn came first")
  tab.click("All nights")
  expect shown(tab, "#night-1 small") == "Not yet crossed"
}

test "on a phone, the gauges and the buttons keep clear of each other" {
  set_time_limit(120s)
  tab = open_game(window: (340, 640), has_touch: true)
  tab.tap("Step onto the sky")
  parts = [".gauges dl", ".gauges button", ".sound", ".advice", ".roll", ".leap"]
  boxes = parts.map(part => tab.bounding_box(css(part)))
  for i, box in boxes {
    expect is_inside(box, 340, 640)
    expect not boxes[..i].any(other => other.overlaps(box))
  }
}

test "each kind has its own best, an old atlas is plain, and the switch is remembered" {
  set_time_limit(120s)
  tab = open_game()
  old_atlas = saved_atlas([(1, 3, 1014)])
  tab.store(:local, "atlas", old_atlas)
  tab.reload()
  expect switch_is_at(tab) == "Plain" and tab.is_visible("Go on to night 2")
  tab.click("Lanterns")
  expect shown(tab, "#night-1 small") == "Not yet crossed"
  tab.click("Step onto the sky")
  var run = Twin(tab, 1, kind: :lanterns)
  run.cross_the_arch()
  expect tab.is_visible("A lantern crossing for your atlas")
  figures = tab.texts(css(".meeting dd"))
  expect figures[1] == "3 of 3"

  tab.reload()
  expect switch_is_at(tab) == "Lanterns" and tab.is_visible("Go on to night 2")
  expect shown(tab, "#night-1 small").ends_with("|3 of 3 stars, {figures[3]}")
  tab.click("Plain")
  expect shown(tab, "#night-1 small") == "The Old Bow|3 of 3 stars, 16.9 s"
  expect tab.stored(:local, "atlas") == old_atlas
}

test "Start over, Run again and Next night keep the kind, even if another tab moves the switch" {
  set_time_limit(120s)
  tab = open_game(kind: :lanterns)
  tab.click("Step onto the sky")
  tab.store(:local, "wants_lanterns", "false")
  tab.click("Pause")
  tab.click("Start over")
  expect shown(tab, "#dawn") == "25 s"
  var run = Twin(tab, 1, kind: :lanterns)
  run.cross_the_arch()
  (button, dawn) = each(("Run again", "25 s"), ("Next night", "35 s"))
  tab.click(button)
  expect shown(tab, "#dawn") == dawn
  tab.click("Pause")
  tab.click("All nights")
  expect switch_is_at(tab) == "Plain" and shown(tab, "#night-1 small") == "Not yet crossed"
}

test "lanterns can be picked in a browser that can't save" {
  set_time_limit(120s)
  tab = open_game()
  tab.set_storage_full(true)
  tab.click("Lanterns")
  tab.click("Step onto the sky")
  expect shown(tab, "#dawn") == "25 s"
}

test "a star takes ten birds on the first night, dawn comes at 25 s, and she can try again" {
  set_time_limit(120s)
  tab = open_game(kind: :lanterns)
  expect tab.has_text(css(".title"), "Press X or Let go to give up the newest.")
  tab.click("Step onto the sky")
  expect tab.texts(css(".gauges dd")) == ["0 of 3", "3 of 3", "25 s", "40 birds"]

  // She waits for two seconds before she runs.
  wait(5600ms)
  expect stars_and_birds(tab) == "0 of 3|40 birds" and tab.count(css(".marks .bearing")) == 0
  wait(400ms)
  expect stars_and_birds(tab) == "1 of 3|30 birds" and tab.count(css(".marks .bearing")) == 10
  wait(20800ms)
  expect shown(tab, "#dawn") == "1 s"
  wait(2400ms)
  expect tab.is_visible("Dawn came first")
  for (width, height) in [(568, 320), (320, 568)] {
    tab.resize(width, height)
    expect not tab.bounding_box(css(".parting")).overlaps(tab.bounding_box(css(".sound")))
  }

  expect tab.stored_keys(:local) == ["wants_lanterns"]
  tab.click("Try again")
  expect tab.texts(css(".gauges dd")) == ["0 of 3", "3 of 3", "25 s", "40 birds"]
}

test "the flock's strength is that of the ten birds that three lanterns leave" {
  set_time_limit(120s)
  tab = open_game(kind: :lanterns)
  tab.click("Step onto the sky")
  var run = Twin(tab, 1, kind: :lanterns)
  run.steer(gentle_run)
  birds = run.scene.crossing.flock.birds
  strength = (birds.filter(bird => bird.lantern is none).sum(bird => bird.strength) * 10.0).round()
  expect shown(tab, "#bridge, #strength") == "10 birds|Flock's strength {strength}%"
  expect birds.sum(bird => bird.strength) * 2.5 > strength + 5.0
}

test "a hard turn with three lanterns drops her for want of birds, and the hint says so" {
  set_time_limit(120s)
  tab = open_game(kind: :lanterns)
  tab.click("Step onto the sky")
  var run = Twin(tab, 1, kind: :lanterns)
  run.steer(gentle_run)
  run.aim(-2.0)
  expect becomes_true(3s, () => stars_and_birds(tab) == "2 of 3|20 birds")
  expect shown(tab, ".advice") == "Too few birds! Turn gently, or let a lantern go."
}

test "after a trade, the spent bird's mark is short and green, and the freed bearer's isn't green" {
  set_time_limit(120s)
  tab = open_game(kind: :lanterns)
  tab.click(css("#night-2"))

  // She gathers every star, and then runs wide of him until a bird is spent.
  var run = Twin(tab, 2, kind: :lanterns)
  var before = copy run.scene.crossing.flock.birds
  while not run.scene.crossing.flock.birds.any(bird => bird.is_bearer() and bird.strength < 0.1) {
    expect not run.scene.crossing.is_over()
    before = run.scene.crossing.flock.birds
    run.chase_star(Vector { x: 9000.0, y: -1500.0 })
  }

  var traded = 0
  for id, bird in run.scene.crossing.flock.birds {
    if bird.lantern == before[id].lantern { continue }
    mark = css(".marks i:nth-child({id + 1})")
    expect (tab.attribute(mark, "class") == "bearing") == bird.is_bearer()
    expect (tab.bounding_box(mark).height < 6.0) == bird.is_bearer()
    traded += 1
  }

  expect traded >= 2 and tab.count(css(".marks .bearing")) == 30
  expect stars_and_birds(tab) == "5 of 5|10 birds"
}

test "X or Let go gives up one lantern for each press, however long it's held, but not in a pause" {
  set_time_limit(120s)
  key = each("x", "click", "tap", "enter")
  tab = open_game(has_touch: key == "tap", kind: :lanterns)
  tab.click("Step onto the sky")
  var run = Twin(tab, 1, kind: :lanterns)
  run.steer(gentle_run[..3])
  tab.press("escape")
  tab.press("x")
  tab.press("escape")
  wait(200ms)
  expect stars_and_birds(tab) == "2 of 3|20 birds"
  if key == "click" {
    tab.click("Let go")
  } else if key == "tap" {
    tab.tap("Let go")
  } else {
    if key == "enter" { tab.focus("Let go") }
    tab.key_down(key)
    for _ in 0..3 { tab.key_repeat(key) }
  }

  wait(200ms)
  expect stars_and_birds(tab) == "1 of 3|30 birds"
}

test "a plain crossing has no Let go button, and X does nothing in it" {
  set_time_limit(120s)
  tab = open_game()
  tab.click("Step onto the sky")
  wait(7s)
  tab.press("x")
  wait(200ms)
  expect stars_and_birds(tab) == "1 of 3" and not tab.is_visible("Let go")
}

test "a crossing in which she lets one of three go counts two, and doesn't replace a slower three" {
  set_time_limit(120s)
  tab = open_game(kind: :lanterns)
  tab.store(:local, "lantern_atlas", saved_atlas([(1, 3, 1440)]))
  tab.click(css("#night-1"))
  var run = Twin(tab, 1, kind: :lanterns)
  run.steer(gentle_run)
  expect stars_and_birds(tab) == "3 of 3|10 birds"
  tab.press("x")
  expect becomes_true(12s, () => tab.is_visible("They meet, after a lantern crossing"))
  expect tab.texts(css(".meeting dd"))[1] == "2 of 3"
  tab.reload()
  expect shown(tab, "#night-1 small") == "The Old Bow|3 of 3 stars, 24.0 s"
}

test "a second finger on Let go gives up one lantern, with no leap, while the first goes on steering" {
  set_time_limit(120s)
  tab = open_game(window: (320, 568), has_touch: true, kind: :lanterns)
  tab.tap("Step onto the sky")
  var run = Twin(tab, 1, kind: :lanterns)
  run.play(5600ms)
  run.finger_down(315.0, 270.0)
  run.play(5s)
  expect stars_and_birds(tab) == "2 of 3|20 birds"

  tap_with(tab, "Let go", 2)
  run.scene.let_go_of_lantern()
  run.finger_move(315.0, 420.0)

  // A leap would have her in the air, and on a straighter way.
  for _ in 0..4 {
    run.play(600ms)
    expect stars_and_birds(tab) == "1 of 3|30 birds"
    expect run.shows_her()
  }
}

// A lantern's paper is orange on either side of its star.
fn has_lantern_at(run: Twin, place: Vector) -> Bool {
  [-12.0, 12.0].any(x => {
    color = run.color_at(place + Vector { x })
    color.r > 200 and color.b < 110
  })
}

test "lanterns are drawn with their bearers, and a step that waits differs from one with a bird coming" {
  set_time_limit(120s)
  tab = open_game(pixel_ratio: 2.0, kind: :lanterns)
  tab.click("Step onto the sky")
  var run = Twin(tab, 1, kind: :lanterns)
  run.steer(gentle_run[..4])
  run.play(1800ms)
  scene = run.scene
  flock = scene.crossing.flock
  expect flock.lanterns.size == 3
  for lantern in flock.lanterns { expect has_lantern_at(run, lantern.position) }
  for bird in flock.birds.filter(bird => bird.is_bearer()) {
    expect has_plumage_at(tab, scene.camera.to_screen(bird.position))
  }

  // A cross is bright in its middle, and a ring is hollow.
  waiting = scene.crossing.waiting_steps()[..5]
  coming = flock.birds.filter(bird => bird.ticks_to_arrive > 20).filter_map(bird => bird.foothold)
  expect not coming.is_empty()
  for step in waiting { expect run.color_at(step.place).b > 200 }
  for step in coming {
    expect run.color_at(step.place).b < 170
    expect run.color_at(step.place + Vector { y: 5.0 }).r > 150
  }
}

test "the saved picture has her lanterns round the lovers, and the longer caption" {
  set_time_limit(120s)
  tab = open_game(pixel_ratio: 2.0, kind: :lanterns)
  tab.click("Step onto the sky")
  var run = Twin(tab, 1, kind: :lanterns)
  run.steer(gentle_run)
  run.play(9400ms)
  scene = run.scene
  expect tab.texts(css(".meeting dd"))[..2] == ["{scene.crossing.steps.size}", "3 of 3"]
  (picture, camera) = save_picture(run)
  for lantern in scene.crossing.flock.lanterns {
    point = camera.to_screen(lantern.position + Vector { x: 12.0 })
    color = picture.color_at(point.x.to_int_clamped(0, 1799), point.y.to_int_clamped(0, 1199))
    expect color.r > 200 and color.r > color.b + 80
  }

  // The plain caption doesn't reach this far to the left.
  expect List.filled_by(40, y => y + 1120).any(y => {
    List.filled_by(100, x => x + 480).any(x => picture.color_at(x, y).g > 200)
  })
}

test "on the smallest phones, the two buttons, the map, the marks and the gauges keep clear" {
  set_time_limit(120s)
  tab = open_game(has_touch: true, kind: :lanterns)
  tab.tap(css("#night-3"))
  for (width, height) in [(320, 568), (568, 320), (361, 568), (601, 320), (601, 900)] {
    tab.resize(width, height)
    parts = ".gauges dl > div, .gauges button, .sound, .advice, .roll, .leap, .let-go"
    side = min(F64(width) * 0.3, F64(height) * 0.27)
    map = BoundingBox {
      x: 14.0,
      y: F64(height) - 14.0 - side * 0.66,
      width: side,
      height: side * 0.66,
    }

    boxes = tab.bounding_boxes(css(parts)) + [map]
    expect boxes.size == 11
    for i, box in boxes {
      expect is_inside(box, width, height) and not boxes[..i].any(other => other.overlaps(box))
    }
  }
}

test "the seventh night's hint doesn't hide the arrow to its first star" {
  set_time_limit(120s)
  (width, height) = each((1280, 720), (568, 320), (320, 568))
  tab = open_game(window: (width, height))
  tab.click(css("#night-7"))
  var run = Twin(tab, 7)
  run.watch(1s)

  scene = run.scene
  hint = frame_of(tab, ".advice")
  point = guides.bearing(scene.camera, scene.crossing.night.stars[0], Covers { hint })
    else panic("there's no arrow")

  expect hint.size.y > 20.0 and point.y - 30.0 > hint.far_corner().y
  expect tab.color_at(css("canvas"), point.x, point.y)
    == TestColor { r: 255, g: 214, b: 138, a: 255 }
}

// The hint is whole, and above both her hair, which is 88 units from her feet, and any arrow.
fn expect_hint_is_clear(run: Twin) {
  (tab, scene) = (run.tab, run.scene)
  hint = frame_of(tab, ".advice")
  expect hint.corner.x >= 0.0 and hint.far_corner().x <= scene.camera.screen.x
  expect scene.camera.to_screen(scene.figure.feet - Vector { y: 88.0 }).y > hint.far_corner().y

  // The star's arrow is drawn over his.
  has_button = scene.crossing.night.kind() == :lanterns
  covers = Covers { hint, buttons: if has_button { frame_of(tab, ".thumb") } else { none } }
  goal = scene.crossing.stars.next() else scene.crossing.night.herdsman
  arrow = guides.arrow_to(scene.camera, goal, covers, frame_of_weaver(scene)) else return
  expect arrow.y - 30.0 > hint.far_corner().y
  expect tab.color_at(css("canvas"), arrow.x, arrow.y).r > 220
}

test "after she misses the seventh night's second rift, the hint covers neither her nor an arrow" {
  set_time_limit(240s)
  tab = open_game(window: (568, 320))
  tab.click(css("#night-7"))
  var run = Twin(tab, 7)
  while run.scene.crossing.phase is not :falling(_) {
    run.point_toward(run.scene.crossing.stars.next() else panic("no star"))
    ahead = run.scene.crossing.weaver.position + run.scene.crossing.weaver.velocity() * 0.5
    if run.scene.crossing.stars_held() < 10
        and run.scene.crossing.can_leap()
        and run.scene.crossing.night.is_stormy_at(ahead) {
      run.leap()
    }

    run.watch(400ms)
  }

  // She misses it once in each window, with nothing steering her.
  expect run.scene.crossing.stars_held() == 10
  tab.press("down")
  run.controls.hold_key("ArrowDown")
  run.controls.release_key("ArrowDown")
  for (width, height) in [(568, 320), (667, 375), (844, 390)] {
    while run.scene.crossing.phase == :running { run.watch(one_frame) }
    tab.resize(width, height)
    aim_camera(edit run.scene, 0.0, Vector { x: F64(width), y: F64(height) }, :run(Covers {}))
    while run.scene.crossing.phase is :falling(_) { run.watch(one_frame) }
    expect run.scene.crossing.weaver.heading.sin() > 0.8
    while run.scene.crossing.weaver.distance < 300.0 {
      expect shown(tab, ".advice") == "No bird will hold still there. Leap the gap, or go round."
      expect_hint_is_clear(run)
      run.watch(one_frame)
    }

    expect shown(tab, ".advice") == ""
  }
}

test "the sagging hint covers neither her nor an arrow as she runs and leaps down the screen" {
  set_time_limit(240s)
  (width, height) = each((320, 568), (568, 320))
  tab = open_game(window: (width, height), kind: :lanterns)
  tab.click(css("#night-1"))
  var run = Twin(tab, 1, kind: :lanterns), frames_down = 0
  while frames_down < 12 {
    below = run.scene.crossing.weaver.position + Vector { y: 100.0 }
    next = if run.scene.crossing.stars_held() < 2 { run.scene.crossing.stars.next() } else { none }
    run.point_toward(next else below)
    if frames_down == 4 { run.leap() }
    run.watch(one_frame)
    expect run.scene.crossing.phase is :waiting | :running
    if shown(tab, ".advice") != "The flock is sagging. Hold a steady line." { continue }
    expect_hint_is_clear(run)
    if run.scene.crossing.weaver.heading.sin() > 0.99 { frames_down += 1 }
  }
}

test "as she runs straight away from a star, a hint doesn't push her behind its arrow" {
  set_time_limit(120s)
  tab = open_game(window: (568, 320))
  tab.click(css("#night-1"))
  var run = Twin(tab, 1)
  tab.key_down("down")
  run.controls.hold_key("ArrowDown")
  run.watch(4s)
  for _ in 0..9 {
    run.watch(one_frame)
    expect_hint_is_clear(run)
  }

  // She's where the arrow would have been.
  scene = run.scene
  covers = Covers { hint: frame_of(tab, ".advice") }
  usual = guides.bearing(scene.camera, scene.crossing.night.stars[0], covers)
  expect usual is some(point) and frame_of_weaver(scene).has(point)
}

test "the title's words keep clear of the weaver, and its buttons are in the window" {
  set_time_limit(120s)
  (width, height) = each((844, 390), (568, 320), (320, 568), (568, 568), (1280, 720))
  tab = open_game(window: (width, height))

  // The page's first frame only starts its clock.
  wait(one_frame)
  var run = Twin.behind_title(tab)
  run.play(3800ms)
  room = tab.bounding_box(css(".room"))
  expect is_inside(room, width, height) and room.width > 150.0 and room.height >= 72.0
  for box in tab.bounding_boxes(css(".title h1, .title p, .choices button, #night-1")) {
    expect is_inside(box, width, height) and not box.overlaps(room)
  }

  // Her pink robe is in the room, where the same run with no page has it.
  expect run.shows_her()
}

fn is_let_go_dimmed(tab: BrowserTab) -> Bool { tab.count(css(".let-go.idle")) == 1 }

test "Let go is dimmed while she has no lantern, and takes a finger as it lands" {
  set_time_limit(120s)
  tab = open_game(has_touch: true, kind: :lanterns)
  tab.tap("Step onto the sky")
  wait(1s)
  expect is_let_go_dimmed(tab)
  wait(6s)
  expect not is_let_go_dimmed(tab) and shown(tab, "#stars") == "1 of 3"
  tab.finger_down("Let go", 20.0, 20.0)
  expect is_let_go_dimmed(tab) and shown(tab, "#stars") == "0 of 3"
}

test "neither a right click on Let go nor X with Ctrl, Alt or Meta gives up a lantern" {
  set_time_limit(120s)
  tab = open_game(kind: :lanterns)
  tab.click("Step onto the sky")
  wait(7s)
  tab.right_click("Let go")
  expect shown(tab, "#stars") == "1 of 3"
  for key in ["ctrl+x", "alt+x", "meta+x"] {
    tab.press(key)
    expect shown(tab, "#stars") == "1 of 3"
  }

  tab.press("x")
  expect shown(tab, "#stars") == "0 of 3"
}

test "the weaver behind the title meets him and starts again, with no card and nothing saved" {
  set_time_limit(240s)
  tab = open_game()
  tab.click("Step onto the sky")
  tab.click("Pause")
  tab.click("All nights")
  var run = Twin.behind_title(tab), has_met = false
  for _ in 0..200 {
    run.watch(one_frame)
    expect not tab.is_visible(css(".panel"))
    if run.scene.crossing.phase == :over(:met) { has_met = true }
  }

  expect has_met and run.scene.crossing.phase == :running
  expect tab.stored_keys(:local).is_empty()
  expect tab.count(css("small", text: "Not yet crossed")) == 7
}

test "the seventh night's card has no Next night, and leads back to the first" {
  set_time_limit(240s)
  tab = open_game()
  tab.store(:local, "atlas", saved_atlas(List.filled_by(6, i => (i + 1, 0, 900))))
  tab.reload()
  tab.click("Go on to night 7")
  var run = Twin(tab, 7)
  run.run_by(short_way)
  run.play_to_card()
  expect tab.texts(css(".meeting button")) == ["Save picture", "Run again", "All nights"]
  expect tab.is_focused("All nights")
  tab.press("enter")
  expect shown(tab, ".choices .primary") == "Step onto the sky"
  tab.click("Step onto the sky")
  expect shown(tab, ".gauges h2") == "Night 1 The Arch"
}

test "the game keeps time at four frames a second, and runs at half speed at two" {
  set_time_limit(120s)
  (rate, dawn) = each((4, "32 s"), (2, "42 s"))
  tab = open_game()
  tab.set_frame_rate(rate)
  tab.click("Step onto the sky")
  wait(20s)
  expect shown(tab, "#dawn") == dawn
}

test "random use never breaks the page" {
  set_time_limit(120s)
  open_game().run_random_steps(40)
}
