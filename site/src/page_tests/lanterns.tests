// Picking a lantern crossing, taking lanterns and letting them go.
import test_tabs { BrowserTab, becomes_true, css, wait }
import ./tabs { open_game, shown, stars_and_birds, switch_is_at, tap_with }
import ./twin { Twin, gentle_run }

with test_tabs

test "Start over, Run again and Next night keep the kind, even if another tab moves the switch" {
  set_time_limit(120s)
  tab = open_game(kind: :lanterns)
  tab.click("Step onto the sky")
  tab.store(:local, "wants_lanterns", "false")
  tab.click("Pause")
  tab.click("Start over")
  expect shown(tab, "#dawn") == "25 s"
  var run = Twin(tab, 1, kind: :lanterns)
  run.cross_the_arch()
  (button, dawn) = each(("Run again", "25 s"), ("Next night", "35 s"))
  tab.click(button)
  expect shown(tab, "#dawn") == dawn
  tab.click("Pause")
  tab.click("All nights")
  expect switch_is_at(tab) == "Plain" and shown(tab, "#night-1 small") == "Not yet crossed"
}

test "lanterns can be picked in a browser that can't save" {
  set_time_limit(120s)
  tab = open_game()
  tab.set_storage_full(true)
  tab.click("Lanterns")
  tab.click("Step onto the sky")
  expect shown(tab, "#dawn") == "25 s"
}

test "a star takes ten birds on the first night, dawn comes at 25 s, and she can try again" {
  set_time_limit(120s)
  tab = open_game(kind: :lanterns)
  expect tab.has_text(css(".title"), "Press X or Let go to give up the newest.")
  tab.click("Step onto the sky")
  expect tab.texts(css(".gauges dd")) == ["0 of 3", "3 of 3", "25 s", "40 birds"]

  // She waits for two seconds before she runs.
  wait(5600ms)
  expect stars_and_birds(tab) == "0 of 3|40 birds" and tab.count(css(".marks .bearing")) == 0
  wait(400ms)
  expect stars_and_birds(tab) == "1 of 3|30 birds" and tab.count(css(".marks .bearing")) == 10
  wait(20800ms)
  expect shown(tab, "#dawn") == "1 s"
  wait(2400ms)
  expect tab.is_visible("Dawn came first")
  for (width, height) in [(568, 320), (320, 568)] {
    tab.resize(width, height)
    expect not tab.bounding_box(css(".parting")).overlaps(tab.bounding_box(css(".sound")))
  }

  expect tab.stored_keys(:local) == ["wants_lanterns"]
  tab.click("Try again")
  expect tab.texts(css(".gauges dd")) == ["0 of 3", "3 of 3", "25 s", "40 birds"]
}

test "a hard turn with three lanterns drops her for want of birds, and the hint says so" {
  set_time_limit(120s)
  tab = open_game(kind: :lanterns)
  tab.click("Step onto the sky")
  var run = Twin(tab, 1, kind: :lanterns)
  run.steer(gentle_run)
  run.aim(-2.0)
  expect becomes_true(3s, () => stars_and_birds(tab) == "2 of 3|20 birds")
  expect shown(tab, ".advice") == "Too few birds! Turn gently, or let a lantern go."
}

test "X or Let go gives up one lantern for each press, however long it's held, but not in a pause" {
  set_time_limit(120s)
  key = each("x", "click", "tap", "enter")
  tab = open_game(has_touch: key == "tap", kind: :lanterns)
  tab.click("Step onto the sky")
  var run = Twin(tab, 1, kind: :lanterns)
  run.steer(gentle_run[..3])
  tab.press("escape")
  tab.press("x")
  tab.press("escape")
  wait(200ms)
  expect stars_and_birds(tab) == "2 of 3|20 birds"
  if key == "click" {
    tab.click("Let go")
  } else if key == "tap" {
    tab.tap("Let go")
  } else {
    if key == "enter" { tab.focus("Let go") }
    tab.key_down(key)
    for _ in 0..3 { tab.key_repeat(key) }
  }

  wait(200ms)
  expect stars_and_birds(tab) == "1 of 3|30 birds"
}

test "neither a right click on Let go nor X with Ctrl, Alt or Meta gives up a lantern" {
  set_time_limit(120s)
  tab = open_game(kind: :lanterns)
  tab.click("Step onto the sky")
  wait(7s)
  tab.right_click("Let go")
  expect shown(tab, "#stars") == "1 of 3"
  for key in ["ctrl+x", "alt+x", "meta+x"] {
    tab.press(key)
    expect shown(tab, "#stars") == "1 of 3"
  }

  tab.press("x")
  expect shown(tab, "#stars") == "0 of 3"
}

fn is_let_go_dimmed(tab: BrowserTab) -> Bool { tab.count(css(".let-go.idle")) == 1 }

test "Let go is dimmed while she has no lantern, and takes a finger as it lands" {
  set_time_limit(120s)
  tab = open_game(has_touch: true, kind: :lanterns)
  tab.tap("Step onto the sky")
  wait(1s)
  expect is_let_go_dimmed(tab)
  wait(6s)
  expect not is_let_go_dimmed(tab) and shown(tab, "#stars") == "1 of 3"
  tab.finger_down("Let go", 20.0, 20.0)
  expect is_let_go_dimmed(tab) and shown(tab, "#stars") == "0 of 3"
}

test "a second finger on Let go gives up one lantern, with no leap, while the first goes on steering" {
  set_time_limit(120s)
  tab = open_game(window: (320, 568), has_touch: true, kind: :lanterns)
  tab.tap("Step onto the sky")
  var run = Twin(tab, 1, kind: :lanterns)
  run.play(5600ms)
  run.finger_down(315.0, 270.0)
  run.play(5s)
  expect stars_and_birds(tab) == "2 of 3|20 birds"

  tap_with(tab, "Let go", 2)
  run.scene.let_go_of_lantern()
  run.finger_move(315.0, 420.0)

  // A leap would have her in the air, and on a straighter way.
  for _ in 0..4 {
    run.play(600ms)
    expect stars_and_birds(tab) == "1 of 3|30 birds"
    expect run.shows_her()
  }
}

test "a plain crossing has no Let go button, and X does nothing in it" {
  set_time_limit(120s)
  tab = open_game()
  tab.click("Step onto the sky")
  wait(7s)
  tab.press("x")
  wait(200ms)
  expect stars_and_birds(tab) == "1 of 3" and not tab.is_visible("Let go")
}
