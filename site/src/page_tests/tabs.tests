// Opens the game in a tab, reads it, and takes the steps that several subjects' tests share.
import test_tabs { BoundingBox, BrowserTab, becomes_true, css, open_blank_tab, role, wait }
import ../camera { Frame }
import ../night { Kind }
import ../vector { Vector }

// The rules tick sixty times a second at any frame rate, so few frames make for a quick test.
pub const frames_a_second = 5

// Opens the title, with its switch at `kind`.
pub fn open_game(
  window: (Int, Int) = (800, 600),
  pixel_ratio: F64 = 1.0,
  has_touch: Bool = false,
  kind: Kind = :plain,
) -> BrowserTab {
  tab = open_blank_tab()
  if has_touch { tab.add_touch_screen() }
  tab.resize(window.0, window.1, pixel_ratio: pixel_ratio)
  tab.set_frame_rate(frames_a_second)
  tab.visit("/")
  if kind == :lanterns { tab.click("Lanterns") }
  tab
}

// The text of an atlas, from each night's number, stars and ticks. Every best is "The Old Bow".
pub fn saved_atlas(bests: [(Int, Int, Int)]) -> Text {
  entries = bests.map(((night, stars, ticks)) => {
    "[{night},\{\"name\":\"The Old Bow\",\"stars\":{stars},\"ticks\":{ticks},\"sketch\":[]}]"
  })

  "\{\"entries\":[{entries.join(",")}]}"
}

pub fn shown(tab: BrowserTab, selector: Str) -> Text { tab.texts(css(selector)).join("|") }
pub fn is_paused(tab: BrowserTab) -> Bool { tab.is_visible(role(:dialog, "Paused")) }
pub fn is_sound_off(tab: BrowserTab) -> Bool { tab.is_visible("Turn sound on") }
pub fn stars_and_birds(tab: BrowserTab) -> Text { shown(tab, "#stars, #bridge") }
pub fn switch_is_at(tab: BrowserTab) -> Text { shown(tab, ".kinds [aria-pressed=true]") }

pub fn frame_of(tab: BrowserTab, selector: Str) -> Frame {
  box = tab.bounding_box(css(selector))
  Frame { corner: Vector { x: box.x, y: box.y }, size: Vector { x: box.width, y: box.height } }
}

pub fn is_inside(box: BoundingBox, width: Int, height: Int) -> Bool {
  box.x >= 0.0
    and box.y >= 0.0
    and box.x + box.width <= F64(width)
    and box.y + box.height <= F64(height)
}

pub fn tap_with(tab: BrowserTab, button: Str, finger: Int) {
  tab.finger_down(button, 20.0, 20.0, finger: finger)
  tab.finger_up(finger: finger)
}

// The places where the page can be, in the order that the third night passes them. Left to herself
// there, she loses her silk at the first rift.
pub type Stop = title | running | paused | ended | card

pub fn stop_of(tab: BrowserTab) -> Stop {
  if tab.is_visible(css(".title")) { return :title }
  if is_paused(tab) { return :paused }
  if tab.is_visible(css(".gauges")) { return :running }
  if tab.is_visible(css(".panel")) { :card } else { :ended }
}

// Goes on to a stop from the one before it.
pub fn go_on_to(tab: BrowserTab, stop: Stop) {
  match stop {
    :running => tab.click(css("#night-3"))
    :paused | :ended => tab.press("escape")
    else => {}
  }

  expect becomes_true(40s, () => stop_of(tab) == stop)
}

// On the third night a rift lies across her way, five seconds after she sets off.
pub fn run_up_to_the_rift(tab: BrowserTab) {
  tab.click(css("#night-3"))
  wait(6600ms)
}

pub fn gets_over_the_rift(tab: BrowserTab) -> Bool {
  wait(3s)
  shown(tab, "#silk") == "3 of 3" and shown(tab, ".advice") == ""
}

pub fn falls_at_the_rift(tab: BrowserTab) -> Bool {
  not gets_over_the_rift(tab)
    and shown(tab, ".advice") == "No bird will hold still there. Leap the gap, or go round."
}
