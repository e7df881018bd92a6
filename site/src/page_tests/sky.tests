// What's drawn on the canvas during a run.
import test_tabs { BrowserTab, css }
import ../magpie { Magpie }
import ../vector { Vector }
import ./tabs { open_game, shown }
import ./twin { Twin, gentle_run, swerving_run }

with test_tabs

// A magpie's black, white and blue are all darker or brighter than the sky.
fn has_bird_at(tab: BrowserTab, point: Vector) -> Bool {
  [2.0, 3.5, 5.0].any(
    down => not (60 < tab.color_at(css("canvas"), point.x, point.y + down).b < 160)
  )
}

test "in the middle of a run, the bridge, the map and the flock's strength are shown as they are" {
  set_time_limit(120s)
  tab = open_game()
  tab.click("Step onto the sky")
  var run = Twin(tab, 1)
  run.steer(swerving_run[..2])
  birds = run.scene.crossing.flock.birds
  strength = (birds.sum(bird => bird.strength) * 2.5).round()
  expect strength < 85.0 and shown(tab, "#strength") == "Flock's strength {strength}%"

  bridge =
    birds.filter(bird => bird.is_in_place() and run.scene.camera.shows(bird.position, -120.0))
  expect bridge.size > 12
  for bird in bridge {
    expect has_bird_at(tab, run.scene.camera.to_screen(bird.position + Vector { y: bird.sag }))
  }

  expect run.shows_her_on_map()
}

// The sky changes color slowly, but a magpie's black is right beside its white and blue.
fn has_plumage_at(tab: BrowserTab, point: Vector) -> Bool {
  var darkest = 255, brightest = 0
  for down in [3.0, 0.0, 6.0, -3.0] {
    for across in [0.0, -3.0, 3.0] {
      blue = tab.color_at(css("canvas"), point.x + across, point.y + down).b
      darkest = min(darkest, blue)
      brightest = max(brightest, blue)
      if brightest - darkest > 70 { return true }
    }
  }

  false
}

test "all forty birds can be seen, whether they hold a foothold, race to one or wait for one" {
  set_time_limit(120s)
  tab = open_game()
  tab.click("Step onto the sky")
  var run = Twin(tab, 1)
  run.steer(swerving_run[..2])
  birds = run.scene.crossing.flock.birds
  expect birds.count(bird => bird.is_free()) > 5
  expect birds.count(bird => not bird.is_free() and not bird.is_in_place()) > 3

  points = birds.map(bird => run.scene.camera.to_screen(bird.position + Vector { y: bird.sag }))
  expect points.count(point => has_plumage_at(tab, point)) == 40

  // No bird is in the lower right of the window, and none is seen there.
  for x in [600.0, 650.0, 700.0] {
    for y in [300.0, 400.0, 500.0] { expect not has_plumage_at(tab, Vector { x, y }) }
  }
}

// Away from her ribbons, nothing else is as red as the mark. Its strokes are thin.
fn has_question_mark_over(run: Twin, bird: Magpie) -> Bool {
  [(8.0, -17.5), (8.0, -22.0), (10.5, -26.0)].any(((x, y)) => {
    color = run.color_at(bird.position + Vector { x, y: y + bird.sag })
    color.r > color.g + 60
  })
}

test "a bird that guessed wrong has a question mark over it, and the others have none" {
  set_time_limit(120s)
  tab = open_game()
  tab.click("Step onto the sky")
  var run = Twin(tab, 1)
  run.play(5600ms)
  run.aim(2.0)
  run.play(800ms)
  scene = run.scene
  birds = scene.crossing.flock.birds.filter(bird => {
    scene.camera.shows(bird.position, -40.0)
      and bird.position.distance_to(scene.figure.feet) > 150.0
  })

  expect 0 < birds.count(bird => bird.ticks_dazed > 0) < birds.size
  for bird in birds {
    expect has_question_mark_over(run, bird) == (bird.ticks_dazed > 0)
  }
}

test "she, the next star and a thundercloud are drawn where they are" {
  set_time_limit(120s)
  tab = open_game()
  tab.click(css("#night-2"))
  var run = Twin(tab, 2)
  run.play(3600ms)
  expect run.shows_her()
  expect run.color_at(Vector { x: 650.0, y: -430.0 }).r > 200

  // The cloud is purple out to its edge, 170 units from (700, 20), and the sky beyond it is blue.
  (inside, outside) = (Vector { x: 550.0, y: 20.0 }, Vector { x: 400.0, y: 20.0 })
  expect run.color_at(inside).r > run.color_at(inside).g
  expect run.color_at(outside).r < run.color_at(outside).g
}

test "a rift and the thread of the birds' guess are drawn where they are" {
  set_time_limit(120s)
  tab = open_game()
  tab.click(css("#night-3"))
  var run = Twin(tab, 3)
  run.play(3600ms)
  expect run.color_at(Vector { x: 892.0, y: -90.0 }).g < 15
  expect run.color_at(Vector { x: 790.0, y: -90.0 }).g > 30

  // No bird has come to the far end of the thread yet.
  steps = run.scene.crossing.forecast.steps(run.scene.crossing.weaver)
  thread = steps[17].place.blend(steps[18].place, 0.5)
  expect run.color_at(thread).r > run.color_at(thread + Vector { y: 12.0 }).r + 25
}

// A lantern's paper is orange on either side of its star.
fn has_lantern_at(run: Twin, place: Vector) -> Bool {
  [-12.0, 12.0].any(x => {
    color = run.color_at(place + Vector { x })
    color.r > 200 and color.b < 110
  })
}

test "lanterns are drawn with their bearers, and a step that waits differs from one with a bird coming" {
  set_time_limit(120s)
  tab = open_game(pixel_ratio: 2.0, kind: :lanterns)
  tab.click("Step onto the sky")
  var run = Twin(tab, 1, kind: :lanterns)
  run.steer(gentle_run[..4])
  run.play(1800ms)
  scene = run.scene
  flock = scene.crossing.flock
  expect flock.lanterns.size == 3
  for lantern in flock.lanterns { expect has_lantern_at(run, lantern.position) }
  for bird in flock.birds.filter(bird => bird.is_bearer()) {
    expect has_plumage_at(tab, scene.camera.to_screen(bird.position))
  }

  // A cross is bright in its middle, and a ring is hollow.
  waiting = scene.crossing.waiting_steps()[..5]
  coming = flock.birds.filter(bird => bird.ticks_to_arrive > 20).filter_map(bird => bird.foothold)
  expect not coming.is_empty()
  for step in waiting { expect run.color_at(step.place).b > 200 }
  for step in coming {
    expect run.color_at(step.place).b < 170
    expect run.color_at(step.place + Vector { y: 5.0 }).r > 150
  }
}
