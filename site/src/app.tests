import test_tabs { BrowserTab, becomes_true, css, open_blank_tab, role, wait }

with test_tabs

// The rules tick sixty times a second at any frame rate, so few frames make for a quick test.
fn open_game() -> BrowserTab {
  tab = open_blank_tab()
  tab.resize(800, 600)
  tab.set_frame_rate(5)
  tab.visit("/")
  tab
}

fn shown(tab: BrowserTab, selector: Str) -> Text { tab.texts(css(selector)).join("|") }

// Holds the mouse in the direction of a heading, as seen from the middle of the window.
fn aim(tab: BrowserTab, heading: F64, time: Duration) {
  tab.point_at(css("canvas"), 400.0 + heading.cos() * 290.0, 300.0 + heading.sin() * 290.0)
  wait(time)
}

test "the page opens on a night sky, with the title over it" {
  tab = open_game()
  wait(600ms)
  sky = tab.color_at(css("canvas"), 20.0, 20.0)
  expect sky.a == 255 and sky.r < sky.b < 120
  expect tab.texts(css("h1")) == ["A Bridge of Forty Magpies"]
}

test "Escape pauses and resumes, and the night stands still in between" {
  tab = open_game()
  tab.click("Step onto the sky")
  wait(3500ms)
  tab.press("escape")
  wait(3s)
  expect tab.is_visible(role(:dialog, "Paused")) and shown(tab, "#dawn") == "49 s"
  tab.press("escape")
  wait(1s)
  expect not tab.is_visible(role(:dialog, "Paused")) and shown(tab, "#dawn") == "48 s"
}

test "leaving the window pauses the game, and lets go of a held key" {
  tab = open_game()
  tab.click("Step onto the sky")
  tab.key_down("down")
  tab.hide()
  tab.show()
  tab.click("Run on")

  // The first star is straight ahead of her.
  wait(7s)
  expect shown(tab, "#stars") == "1 of 3"
  tab.click("Pause")
  tab.click("Start over")
  expect shown(tab, "#stars") == "0 of 3" and shown(tab, "#dawn") == "50 s"
}

test "the gauges start full, with a mark for each of the forty" {
  tab = open_game()
  tab.click("Step onto the sky")
  expect shown(tab, ".gauges h2") == "Night 1 The Arch"
  expect tab.texts(css(".gauges dd")) == ["0 of 3", "3 of 3", "50 s"]
  expect shown(tab, "#strength") == "Flock's strength 100%" and tab.count(css(".marks i")) == 40
  expect shown(tab, ".advice") == "Curve gently, and the magpies will be there before you."

  // Nineteen steps are ready for her before she sets off.
  wait(1800ms)
  expect tab.count(css(".marks .holding")) == 19 and tab.count(css(".marks .racing")) == 21
}

test "whipping the mouse about fools the birds, and costs her a thread of silk" {
  tab = open_game()
  tab.click("Step onto the sky")
  wait(4s)
  aim(tab, -2.9, 1s)
  aim(tab, 0.6, 600ms)
  expect tab.count(css(".marks .fooled")) > 5
  expect becomes_true(3s, () => shown(tab, "#silk") == "2 of 3")
  expect shown(tab, ".advice") == "Too sudden! The birds guessed wrong."
}
