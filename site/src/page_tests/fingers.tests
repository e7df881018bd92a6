// Steering, leaping and pressing buttons by touch. pause.tests has the fingers that are down in a
// pause, and lanterns.tests those on Let go.
import test_tabs { css, wait }
import ../input/controls { Pointer }
import ../vector { Vector }
import ./tabs {
  Stop, gets_over_the_rift, is_paused, is_sound_off, open_game, run_up_to_the_rift, shown, stop_of,
  tap_with,
}
import ./twin { Twin }

with test_tabs

// The run beside the page is steered by one finger at a time, so it doesn't depend on a takeover.
test "when the steering finger lifts, the next one on the sky takes over from where it is" {
  set_time_limit(120s)
  tab = open_game(window: (844, 390), has_touch: true)
  tab.tap("Step onto the sky")
  var run = Twin(tab, 1)
  run.finger_down(700.0, 100.0)
  run.watch(3600ms)

  tab.finger_down(css("canvas"), 700.0, 230.0, finger: 2)
  run.controls.leap()
  run.watch(1800ms)
  expect run.scene.crossing.leaps() == 1

  tab.finger_up()
  run.controls.follow(Pointer { point: Vector { x: 700.0, y: 230.0 }, finger: 1 })
  run.watch(1600ms)
  tab.finger_move(css("canvas"), 650.0, 330.0, finger: 2)
  run.controls.follow(Pointer { point: Vector { x: 650.0, y: 330.0 }, finger: 1 })
  run.watch(800ms)
  tab.finger_up(finger: 2)
  run.controls.lift(Pointer { point: Vector {}, finger: 1 })
  run.watch(1600ms)
  expect run.scene.crossing.leaps() == 1 and shown(tab, "#silk") == "3 of 3"
}

test "a finger that came down on a button doesn't take over, even if it slides onto the sky" {
  set_time_limit(120s)
  button = each("Leap", "Pause")
  tab = open_game(window: (844, 390), has_touch: true)
  tab.tap("Step onto the sky")
  tab.finger_down(css("canvas"), 700.0, 330.0)
  tab.finger_down(button, 20.0, 20.0, finger: 2)
  tab.finger_up()
  tab.finger_move(css("canvas"), 600.0, 330.0, finger: 2)

  // The first star is straight ahead of her.
  wait(7s)
  expect shown(tab, "#stars") == "1 of 3"
}

test "the Leap button leaps the rift" {
  set_time_limit(120s)
  tab = open_game(has_touch: true)
  run_up_to_the_rift(tab)
  tab.tap("Leap")
  expect gets_over_the_rift(tab)
}

test "Leap takes a finger as it lands" {
  set_time_limit(120s)
  tab = open_game(has_touch: true)
  run_up_to_the_rift(tab)
  tab.finger_down("Leap", 40.0, 40.0)
  expect gets_over_the_rift(tab)
}

test "Pause takes a finger only as it lifts" {
  set_time_limit(120s)
  tab = open_game(has_touch: true, kind: :lanterns)
  tab.tap("Step onto the sky")
  wait(3500ms)
  tab.finger_down("Pause", 20.0, 20.0)
  wait(2s)
  expect not is_paused(tab) and shown(tab, "#dawn") == "22 s"
  tab.finger_up()
  expect is_paused(tab)
}

test "a second finger switches the sound and pauses, with no leap, while the first one steers" {
  set_time_limit(120s)
  tab = open_game(window: (390, 844), has_touch: true)
  tab.tap("Step onto the sky")
  var run = Twin(tab, 1)
  run.finger_down(360.0, 330.0)
  run.watch(3600ms)

  tap_with(tab, "Turn sound off", 2)
  expect is_sound_off(tab)
  run.finger_move(360.0, 520.0)
  run.watch(1600ms)

  tap_with(tab, "Pause", 2)
  dawn = shown(tab, "#dawn")
  tab.finger_up()
  wait(3s)
  expect is_paused(tab) and shown(tab, "#dawn") == dawn and is_sound_off(tab)
}

// What another finger does during a tap.
type Company = absent | stays | lands | lifts

test "a tap on a button counts once, on any screen, whatever another finger does meanwhile" {
  set_time_limit(240s)
  company = each(Company.all)
  tab = open_game(window: (568, 320), has_touch: true)
  taps = [
    (css("#night-1"), Stop.running, false),
    (css(".sound"), Stop.running, true),
    ("Pause", Stop.paused, true),
    (css(".sound"), Stop.paused, false),
    ("Run on", Stop.running, false),
    ("Pause", Stop.paused, false),
    ("All nights", Stop.title, false),
    (css(".sound"), Stop.title, true),
  ]

  for (button, stop, is_off) in taps {
    elsewhere = match stop_of(tab) {
      :title => css("h1")
      :paused => css(".legend")
      else => css("canvas")
    }

    if company is :stays | :lifts { tab.finger_down(elsewhere, 9.0, 9.0, finger: 2) }
    tab.finger_down(button, 20.0, 20.0)
    if company == :lands { tab.finger_down(elsewhere, 9.0, 9.0, finger: 2) }
    if company == :lifts { tab.finger_up(finger: 2) }
    tab.finger_up()
    if company is :stays | :lands { tab.finger_up(finger: 2) }
    wait(400ms)
    expect stop_of(tab) == stop and is_sound_off(tab) == is_off
  }
}

test "a finger that slides off a button doesn't press it, with another down or without" {
  set_time_limit(120s)
  tab = open_game(has_touch: true)
  tab.tap("Step onto the sky")
  if each(false, true) { tab.finger_down(css("canvas"), 600.0, 300.0, finger: 2) }
  for (button, other) in [("Pause", "Turn sound off"), ("Turn sound off", "Pause")] {
    tab.finger_down(button, 20.0, 20.0)
    tab.finger_move(other, 20.0, 20.0)
    tab.finger_up()
    expect not is_paused(tab) and not is_sound_off(tab)
  }
}
