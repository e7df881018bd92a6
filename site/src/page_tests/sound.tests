// The sound button. test/sound.py listens to what the page plays.
import test_tabs { BrowserTab, becomes_true, css, wait }
import ./tabs { Stop, go_on_to, is_inside, is_paused, is_sound_off, open_game, shown, stop_of }
import ./twin { Twin, gentle_run }

with test_tabs

test "turning the sound off is remembered" {
  set_time_limit(120s)
  tab = open_game()
  tab.click("Turn sound off")
  tab.reload()
  expect tab.is_visible("Turn sound on") and not tab.is_visible("Turn sound off")
}

fn tab_to(tab: BrowserTab, target: Str) {
  for _ in 0..20 {
    if tab.is_focused(target) { return }
    tab.press("tab")
  }

  panic("Tab doesn't reach {target}")
}

test "in a pause, the mouse turns the sound off and the keyboard turns it on, and she stays put" {
  set_time_limit(120s)
  tab = open_game(window: (1280, 720))
  tab.click(css("#night-3"))
  wait(6s)
  tab.press("escape")
  gauges = shown(tab, "#silk, #dawn")
  tab.click("Turn sound off")
  wait(5s)
  expect is_sound_off(tab) and is_paused(tab)
  expect gauges == "3 of 3|51 s" and shown(tab, "#silk, #dawn") == gauges

  tab.focus("Run on")
  tab_to(tab, "Turn sound on")
  tab.press("enter")
  expect not is_sound_off(tab) and is_paused(tab)
}

type Way = click | tap | enter

fn work(tab: BrowserTab, button: Str, way: Way) {
  match way {
    :click => tab.click(button)
    :tap => tab.tap(button)
    :enter => {
      tab_to(tab, button)
      tab.press("enter")
    }
  }
}

test "every screen has one sound button, in one place, which switches the sound and nothing else" {
  set_time_limit(240s)
  (width, height) = each((320, 568), (568, 320), (1280, 720))
  tab = open_game(window: (width, height), has_touch: true, kind: :lanterns)
  place = tab.bounding_box(css(".sound"))
  expect is_inside(place, width, height)
  for stop in Stop.all {
    go_on_to(tab, stop)
    for way in Way.all {
      for turns_off in [true, false] {
        expect tab.bounding_boxes(css(".sound")) == [place]
        work(tab, css(".sound"), way)
        expect is_sound_off(tab) == turns_off and stop_of(tab) == stop
      }
    }
  }
}

test "a late leap doesn't turn the sound back on after the lovers meet" {
  set_time_limit(120s)
  tab = open_game()
  tab.click("Step onto the sky")
  tab.click("Turn sound off")
  var run = Twin(tab, 1)
  run.steer(gentle_run)
  expect becomes_true(9s, () => stop_of(tab) == :ended)
  for time in [100ms, 900ms, 2s] {
    wait(time)
    tab.press("space")
    expect stop_of(tab) == :ended and is_sound_off(tab)
  }

  wait(1s)
  tab.click("Next night")
  expect is_sound_off(tab)
}
