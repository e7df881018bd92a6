import test_tabs { BrowserTab, css, open_blank_tab, role, wait }

with test_tabs

// The rules tick sixty times a second at any frame rate, so few frames make for a quick test.
fn open_game() -> BrowserTab {
  tab = open_blank_tab()
  tab.resize(800, 600)
  tab.set_frame_rate(5)
  tab.visit("/")
  tab
}

test "the page opens on a night sky, with the title over it" {
  tab = open_game()
  wait(600ms)
  sky = tab.color_at(css("canvas"), 20.0, 20.0)
  expect sky.a == 255 and sky.r < sky.b < 120
  expect tab.texts(css("h1")) == ["A Bridge of Forty Magpies"]
}

test "Escape pauses and resumes, and so does leaving the window" {
  tab = open_game()
  tab.click("Step onto the sky")
  tab.press("escape")
  expect tab.is_visible(role(:dialog, "Paused"))
  tab.press("escape")
  expect not tab.is_visible(role(:dialog, "Paused"))
  tab.hide()
  tab.show()
  tab.click("All nights")
  expect tab.is_visible("Step onto the sky")
}
