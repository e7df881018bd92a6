// The pause: how it comes and goes, what it does to whatever was steering her, and what it says.
import test_tabs { BrowserTab, css, role, wait }
import ../input/controls { Pointer }
import ../vector { Vector }
import ./tabs {
  falls_at_the_rift, is_inside, is_paused, open_game, run_up_to_the_rift, shown, tap_with,
}
import ./twin { Twin, mouse_for }

with test_tabs

test "Escape or P pauses and resumes, the night stands still in between, and holding it is one press" {
  set_time_limit(120s)
  key = each("escape", "p")
  tab = open_game()
  tab.click("Step onto the sky")
  wait(3500ms)
  tab.press(key)
  wait(3s)
  expect is_paused(tab) and shown(tab, "#dawn") == "49 s"
  tab.press(key)
  wait(1s)
  expect not is_paused(tab) and shown(tab, "#dawn") == "48 s"
  tab.key_down(key)
  for _ in 0..3 {
    tab.key_repeat(key)
    expect is_paused(tab)
  }
}

test "each press of a pause key pauses or resumes, in any order, however long it's held" {
  set_time_limit(120s)
  keys = [each("escape", "p"), each("escape", "p")]
  tab = open_game()
  tab.click("Step onto the sky")
  for press in 0..4 {
    key = keys[press % 2]
    tab.key_down(key)
    for _ in 0..2 {
      expect is_paused(tab) == (press % 2 == 0)
      tab.key_repeat(key)
    }

    tab.key_up(key)

    // This one is the browser's, for printing.
    tab.press("ctrl+p")
    expect is_paused(tab) == (press % 2 == 0)

    // A click on the pause's words takes the focus off its buttons.
    if press == 2 { tab.click(css("dialog h2")) }
  }
}

test "leaving the window pauses the game, and releases a held key" {
  set_time_limit(120s)
  tab = open_game()
  tab.click("Step onto the sky")
  tab.key_down("down")
  tab.hide()
  tab.show()
  tab.click("Run on")

  // The first star is straight ahead of her.
  wait(7s)
  expect shown(tab, "#stars") == "1 of 3"
  tab.click("Pause")
  tab.click("Start over")
  expect shown(tab, "#stars") == "0 of 3" and shown(tab, "#dawn") == "50 s"
}

test "a click outside the pause resumes the game, with no leap and the sound still on" {
  set_time_limit(120s)
  tab = open_game()
  run_up_to_the_rift(tab)
  tab.press("escape")
  move_mouse(tab, role(:dialog, "Paused"), Vector { x: 760.0, y: 300.0 })
  tab.pointer_down()
  tab.pointer_up()
  expect not is_paused(tab) and tab.is_visible("Turn sound off")
  expect falls_at_the_rift(tab)
}

test "a key that's held as the pause comes up does nothing there until it's pressed again" {
  set_time_limit(120s)
  key = each("escape", "enter", "space")
  tab = open_game()
  tab.click("Step onto the sky")
  tab.focus("Pause")
  tab.key_down(key)
  if key == "space" { tab.click("Pause") }
  tab.key_repeat(key)
  tab.key_up(key)
  expect is_paused(tab)
  tab.press(key)
  expect not is_paused(tab)
}

test "a mouse that's held to one side still steers her after a pause" {
  set_time_limit(120s)
  pauses = each(false, true)
  tab = open_game()
  tab.click("Step onto the sky")
  wait(1s)
  tab.point_at(css("canvas"), 677.0, 386.0)
  if pauses {
    tab.press("escape")
    tab.press("escape")
  }

  wait(6s)
  expect shown(tab, "#stars") == "0 of 3"
}

type Steerer = mouse | nobody | key | finger
type Interruption = escape_twice | mouse_moves | pause_button | window_left

// Moves the mouse to a point of the window, which may be on any element.
fn move_mouse(tab: BrowserTab, over: Str, point: Vector) {
  box = tab.bounding_box(over)
  tab.point_at(over, point.x - box.x, point.y - box.y)
}

fn middle_of(tab: BrowserTab, target: Str) -> Vector {
  box = tab.bounding_box(target)
  Vector { x: box.x + box.width / 2.0, y: box.y + box.height / 2.0 }
}

// Pauses and resumes. Returns where that left the mouse, if it moved.
fn interrupt(tab: BrowserTab, way: Interruption) -> Vector? {
  var mouse: Vector? = none
  match way {
    :escape_twice => {
      tab.press("escape")
      tab.press("escape")
    }
    :mouse_moves => {
      tab.press("escape")
      mouse = mouse_for(-1.2)
      move_mouse(tab, role(:dialog, "Paused"), mouse_for(-1.2))
      tab.press("escape")
    }
    :pause_button => {
      mouse = middle_of(tab, "Pause")
      tab.click("Pause")
      tab.press("escape")
    }
    :window_left => {
      tab.hide()
      tab.show()
      mouse = middle_of(tab, "Run on")
      tab.click("Run on")
    }
  }

  mouse
}

test "after any pause, the mouse steers from where it is if it was steering, and nothing else does" {
  set_time_limit(240s)
  (steerer, way) = (each(Steerer.all), each(Interruption.all))
  tab = open_game()
  tab.click("Step onto the sky")
  var run = Twin(tab, 1)
  first = mouse_for(0.3)
  if steerer == :key { tab.key_down("down") }
  tab.point_at(css("canvas"), first.x, first.y)
  if steerer == :nobody { tab.press("down") }
  if steerer == :finger { tab.finger_down(css("canvas"), first.x, first.y) }
  mouse = interrupt(tab, way) else first
  if steerer == :mouse { run.controls.follow(Pointer { point: mouse }) }
  run.play(5s)
  expect run.shows_her_on_map()
}

test "a drag that goes on into a pause doesn't set the mouse steering" {
  set_time_limit(120s)
  tab = open_game()
  tab.click("Step onto the sky")
  tab.point_at(css("canvas"), 677.0, 380.0)
  tab.pointer_down()
  tab.press("down")
  tab.press("escape")
  move_mouse(tab, role(:dialog, "Paused"), Vector { x: 677.0, y: 386.0 })
  tab.press("escape")
  wait(7s)
  expect shown(tab, "#stars") == "1 of 3"
}

test "a finger that was down when the game paused doesn't stop the next from steering" {
  set_time_limit(120s)
  tab = open_game(has_touch: true)
  tab.tap("Step onto the sky")
  tab.finger_down(css("canvas"), 640.0, 136.0)
  tab.press("escape")
  tab.press("escape")
  tab.finger_down(css("canvas"), 700.0, 400.0, finger: 2)
  wait(7s)
  expect tab.texts(css(".gauges dd")) == ["0 of 3", "3 of 3", "45 s"]
}

test "a finger that was on the sky as the pause came up doesn't press the button that's now under it" {
  set_time_limit(120s)
  tab = open_game(has_touch: true)
  tab.tap("Step onto the sky")
  tab.press("escape")
  point = middle_of(tab, "Run on")
  tab.press("escape")
  tab.finger_down(css("canvas"), point.x, point.y)
  tab.press("escape")
  tab.finger_up()
  expect is_paused(tab)
}

test "lifting a finger that was down as the pause came up does nothing, wherever it is" {
  set_time_limit(120s)
  (landing, under) = each(
    (css("canvas"), "Start over"),
    (css("canvas"), "All nights"),
    (css("canvas"), css(".legend")),
    ("Let go", "Start over"),
  )

  tab = open_game(window: (320, 568), has_touch: true, kind: :lanterns)
  tab.tap("Step onto the sky")
  tab.press("escape")
  (first, second) = (tab.bounding_box(landing), tab.bounding_box(under))
  expect first.overlaps(second)
  tab.press("escape")
  tab.finger_down(landing, max(0.0, second.x - first.x) + 15.0, max(0.0, second.y - first.y) + 15.0)
  if each(false, true) { tab.press("escape") } else { tap_with(tab, "Pause", 2) }
  tab.finger_up()
  expect is_paused(tab)
}

test "the pause explains every color of mark and how birds trade, and fits the smallest windows" {
  set_time_limit(120s)
  tab = open_game(kind: :lanterns)
  tab.click("Step onto the sky")
  tab.click("Pause")
  meanings =
    ["holding", "racing", "fooled", "bearing"].map(mark => shown(tab, ".legend li:has(.{mark})"))
  expect meanings == [
    "Gold: holding a step",
    "Blue: free, or racing to a step",
    "Red: guessed wrong",
    "Green: bearing a lantern",
  ]

  trading = "Birds take turns: a spent one trades jobs with a fresh bearer."
  expect tab.is_visible(trading)
  for (width, height) in [(320, 568), (568, 320)] {
    tab.resize(width, height)
    panel = tab.bounding_box(css("dialog"))
    expect not tab.bounding_box(css(".sound")).overlaps(tab.bounding_box(css("dialog h2 + p")))
    for box in tab.bounding_boxes(css("dialog h2, dialog button")) {
      expect is_inside(box, width, height)

      // Nothing has to be scrolled to.
      expect panel.y < box.y and box.y + box.height < panel.y + panel.height
    }
  }

  for button in ["All nights", "Plain", "Step onto the sky", "Pause"] { tab.click(button) }
  expect not tab.is_visible(trading)
}
