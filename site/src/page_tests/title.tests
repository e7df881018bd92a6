// The title, and the run behind it. atlas.tests has its tiles, and lanterns.tests its switch.
import test_tabs { css, wait }
import ./tabs { is_inside, open_game }
import ./twin { Twin, one_frame }

with test_tabs

test "the title's words keep clear of the weaver, and its buttons are in the window" {
  set_time_limit(120s)
  (width, height) = each((844, 390), (568, 320), (320, 568), (568, 568), (1280, 720))
  tab = open_game(window: (width, height))

  // The page's first frame only starts its clock.
  wait(one_frame)
  var run = Twin.behind_title(tab)
  run.play(3800ms)
  room = tab.bounding_box(css(".room"))
  expect is_inside(room, width, height) and room.width > 150.0 and room.height >= 72.0
  for box in tab.bounding_boxes(css(".title h1, .title p, .choices button, #night-1")) {
    expect is_inside(box, width, height) and not box.overlaps(room)
  }

  // Her pink robe is in the room, where the same run with no page has it.
  expect run.shows_her()
}

test "the weaver behind the title meets him and starts again, with no card and nothing saved" {
  set_time_limit(240s)
  tab = open_game()
  tab.click("Step onto the sky")
  tab.click("Pause")
  tab.click("All nights")
  var run = Twin.behind_title(tab), has_met = false
  for _ in 0..200 {
    run.watch(one_frame)
    expect not tab.is_visible(css(".panel"))
    if run.scene.crossing.phase == :over(:met) { has_met = true }
  }

  expect has_met and run.scene.crossing.phase == :running
  expect tab.stored_keys(:local).is_empty()
  expect tab.count(css("small", text: "Not yet crossed")) == 7
}
