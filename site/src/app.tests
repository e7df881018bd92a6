// The page as a whole. page_tests/ has a file for each of its other subjects.
import test_tabs { css, wait }
import ./page_tests/tabs { open_game, shown }

with test_tabs

test "the page opens on a night sky, with the title over it" {
  set_time_limit(120s)
  tab = open_game()
  wait(600ms)
  sky = tab.color_at(css("canvas"), 20.0, 20.0)
  expect sky.a == 255 and sky.r < sky.b < 120
  expect tab.texts(css("h1")) == ["A Bridge of Forty Magpies"]
}

test "the game keeps time at four frames a second, and runs at half speed at two" {
  set_time_limit(120s)
  (rate, dawn) = each((4, "32 s"), (2, "42 s"))
  tab = open_game()
  tab.set_frame_rate(rate)
  tab.click("Step onto the sky")
  wait(20s)
  expect shown(tab, "#dawn") == dawn
}

test "random use never breaks the page" {
  set_time_limit(120s)
  open_game().run_random_steps(40)
}
