// Steering, leaping and pressing buttons with the keys and the mouse.
import test_tabs { becomes_true, css, wait }
import ./tabs {
  Stop, falls_at_the_rift, gets_over_the_rift, go_on_to, is_paused, is_sound_off, open_game,
  run_up_to_the_rift, shown, stop_of,
}
import ./twin { Twin, gentle_run }

with test_tabs

test "an arrow key steers her wide of the star that's straight ahead" {
  set_time_limit(120s)
  tab = open_game()
  tab.click("Step onto the sky")
  tab.key_down("right")
  wait(7s)
  expect tab.texts(css(".gauges dd")) == ["0 of 3", "3 of 3", "45 s"]
}

test "whipping the mouse about fools the birds, and costs her a thread of silk" {
  set_time_limit(120s)
  tab = open_game()
  tab.click("Step onto the sky")
  var run = Twin(tab, 1)
  run.play(4s)
  run.aim(-2.9)
  run.play(1s)
  run.aim(0.6)
  run.play(600ms)
  expect tab.count(css(".marks .fooled")) > 5
  expect becomes_true(3s, () => shown(tab, "#silk") == "2 of 3")
  expect shown(tab, ".advice") == "Too sudden! The birds guessed wrong."
}

test "a click leaps the rift" {
  set_time_limit(120s)
  tab = open_game()
  run_up_to_the_rift(tab)
  tab.point_at(css("canvas"), 690.0, 300.0)
  tab.pointer_down()
  tab.pointer_up()
  expect gets_over_the_rift(tab)
}

test "a right click on the sky is no leap" {
  set_time_limit(120s)
  tab = open_game()
  run_up_to_the_rift(tab)
  tab.point_at(css("canvas"), 690.0, 300.0)
  tab.right_click(css("canvas"))
  expect falls_at_the_rift(tab)
}

test "Space leaps the rift, even when a button has the focus" {
  set_time_limit(120s)
  tab = open_game()
  run_up_to_the_rift(tab)
  tab.focus("Pause")
  tab.press("space")
  expect gets_over_the_rift(tab) and not is_paused(tab)
}

test "Space presses the focused button, except from a night's start until its card, outside a pause" {
  set_time_limit(240s)
  key = each("space", "ctrl+space", "alt+space", "meta+space", "shift+space")
  tab = open_game()
  for stop in Stop.all {
    go_on_to(tab, stop)
    if stop == :card { expect tab.is_focused("Try again") }
    if stop == :running { tab.press_in("Pause", key) }
    if stop == :ended { wait(1s) }
    was_off = is_sound_off(tab)
    tab.press_in(css(".sound"), if stop is :running | :ended { key } else { "space" })
    expect stop_of(tab) == stop and (is_sound_off(tab) == was_off) == (stop is :running | :ended)
  }

  tab.press_in("Try again", "space")
  expect stop_of(tab) == :running
}

test "Space that's still down from her last leap doesn't dismiss the constellation" {
  set_time_limit(120s)
  tab = open_game()
  tab.click("Step onto the sky")
  var run = Twin(tab, 1)
  run.steer(gentle_run)
  tab.key_down("space")
  expect becomes_true(12s, () => tab.is_visible("Save picture"))
  tab.key_repeat("space")
  tab.key_up("space")
  expect tab.is_visible("Save picture")

  tab.press("space")
  expect shown(tab, ".gauges h2") == "Night 2 The Winding River"
}

test "a key that's held as the title comes up does nothing there until it's pressed again" {
  set_time_limit(120s)
  key = each("enter", "space")
  tab = open_game()
  tab.click("Step onto the sky")
  if key == "space" { tab.key_down(key) }
  tab.click("Pause")
  tab.focus("All nights")
  if key == "enter" { tab.key_down(key) } else { tab.click("All nights") }
  tab.key_repeat(key)
  tab.key_up(key)
  expect tab.is_visible("Step onto the sky")
  tab.press(key)
  expect not tab.is_visible("Step onto the sky")
}
