import test_tabs { BrowserTab, becomes_true, css, open_blank_tab, role, wait }
import ./controls { Controls }
import ./nights
import ./scene { Scene }
import ./vector { Vector }

with test_tabs

// The rules tick sixty times a second at any frame rate, so few frames make for a quick test.
fn open_game() -> BrowserTab {
  tab = open_blank_tab()
  tab.resize(800, 600)
  tab.set_frame_rate(5)
  tab.visit("/")
  tab
}

fn shown(tab: BrowserTab, selector: Str) -> Text { tab.texts(css(selector)).join("|") }

fn mouse_for(heading: F64) -> Vector {
  Vector { x: (400.0 + heading.cos() * 290.0).round(), y: (300.0 + heading.sin() * 290.0).round() }
}

// Holds the mouse in the direction of a heading, as seen from the middle of the window.
fn aim(tab: BrowserTab, heading: F64, time: Duration) {
  point = mouse_for(heading)
  tab.point_at(css("canvas"), point.x, point.y)
  wait(time)
}

test "the page opens on a night sky, with the title over it" {
  tab = open_game()
  wait(600ms)
  sky = tab.color_at(css("canvas"), 20.0, 20.0)
  expect sky.a == 255 and sky.r < sky.b < 120
  expect tab.texts(css("h1")) == ["A Bridge of Forty Magpies"]
}

test "Escape pauses and resumes, and the night stands still in between" {
  tab = open_game()
  tab.click("Step onto the sky")
  wait(3500ms)
  tab.press("escape")
  wait(3s)
  expect tab.is_visible(role(:dialog, "Paused")) and shown(tab, "#dawn") == "49 s"
  tab.press("escape")
  wait(1s)
  expect not tab.is_visible(role(:dialog, "Paused")) and shown(tab, "#dawn") == "48 s"
}

test "leaving the window pauses the game, and lets go of a held key" {
  tab = open_game()
  tab.click("Step onto the sky")
  tab.key_down("down")
  tab.hide()
  tab.show()
  tab.click("Run on")

  // The first star is straight ahead of her.
  wait(7s)
  expect shown(tab, "#stars") == "1 of 3"
  tab.click("Pause")
  tab.click("Start over")
  expect shown(tab, "#stars") == "0 of 3" and shown(tab, "#dawn") == "50 s"
}

test "the gauges start full, with a mark for each of the forty" {
  tab = open_game()
  tab.click("Step onto the sky")
  expect shown(tab, ".gauges h2") == "Night 1 The Arch"
  expect tab.texts(css(".gauges dd")) == ["0 of 3", "3 of 3", "50 s"]
  expect shown(tab, "#strength") == "Flock's strength 100%" and tab.count(css(".marks i")) == 40
  expect shown(tab, ".advice")
    == "Run through the stars to the herdsman. Curve gently, so the magpies can keep up."

  // Nineteen steps are ready for her before she sets off.
  wait(1800ms)
  expect tab.count(css(".marks .holding")) == 19 and tab.count(css(".marks .racing")) == 21
}

test "whipping the mouse about fools the birds, and costs her a thread of silk" {
  tab = open_game()
  tab.click("Step onto the sky")
  wait(4s)
  aim(tab, -2.9, 1s)
  aim(tab, 0.6, 600ms)
  expect tab.count(css(".marks .fooled")) > 5
  expect becomes_true(3s, () => shown(tab, "#silk") == "2 of 3")
  expect shown(tab, ".advice") == "Too sudden! The birds guessed wrong."
}

// The mouse is held at each of these headings for eleven frames, after 28 frames of leaving it
// alone.
const arch_headings = [-0.28, -0.22, 0.3, 0.42, 0.62]

// Follows the first night's arch with the mouse, and waits for the card.
fn cross_the_arch(tab: BrowserTab) {
  wait(5600ms)
  for heading in arch_headings { aim(tab, heading, 2200ms) }
  expect becomes_true(9s, () => tab.is_visible("Run again"))
}

// The same run with no page, which says where her footholds were.
fn rehearse_the_arch() -> Scene {
  screen = Vector { x: 800.0, y: 600.0 }
  var scene = Scene(nights.numbered(1), screen), controls = Controls()
  for frame in 0..140 {
    if frame >= 28 {
      controls.point_at(mouse_for(arch_headings[min(4, (frame - 28) / 11)]))
    }

    for _ in 0..scene.pass(0.2) {
      _ = scene.tick(controls.intent(scene.crossing.weaver, scene.camera))
    }

    scene.aim_camera(0.2, screen, false)
  }

  scene
}

fn is_lit(tab: BrowserTab, point: Vector) -> Bool {
  tab.color_at(css("canvas"), point.x, point.y).r > 150
}

test "when she reaches the herdsman, every foothold lights up, and the card counts them" {
  set_time_limit(120s)
  tab = open_game()
  tab.click("Step onto the sky")
  cross_the_arch(tab)
  wait(4s)

  rehearsal = rehearse_the_arch()
  steps = rehearsal.crossing.steps
  expect shown(tab, ".meeting h2") == "The Faithful Bow"
  expect tab.texts(css(".meeting dd")) == ["{steps.size}", "3 of 3", "0", "16.9 s"]

  // The last few are behind the lovers and the birds that circle them.
  for step in steps[..steps.size - 12] {
    point = rehearsal.camera.to_screen(step.place)
    expect is_lit(tab, point) and not is_lit(tab, point + Vector { y: 45.0 })
    expect point.x < tab.bounding_box(css(".meeting")).x
  }

  tab.click("Save picture")
  expect becomes_true(5s, () => tab.downloads().size == 1)
  download = tab.downloads()[0]
  expect download.name == "The Faithful Bow.png" and download.body[1..4] == "PNG".bytes

  tab.click("Next night")
  expect shown(tab, ".gauges h2") == "Night 2 The Winding River"
}

test "a crossing goes into the atlas, and is still there after a reload" {
  set_time_limit(120s)
  tab = open_game()
  expect shown(tab, "#night-1 small") == "Not yet crossed"
  tab.click(css("#night-1"))
  cross_the_arch(tab)
  expect tab.is_visible("A new constellation for your atlas")

  tab.reload()
  expect shown(tab, "#night-1 small") == "The Faithful Bow|3 of 3 stars, 16.9 s"
  expect tab.attribute(css("#night-1 line:first-child"), "x1") == "5"
  expect shown(tab, "#night-2 small") == "Not yet crossed"
  tab.click("Go on to night 2")
  expect shown(tab, "#stars") == "0 of 5"
}

test "a worse crossing leaves the atlas as it was" {
  set_time_limit(120s)
  tab = open_game()
  tab.store(
    :local,
    "atlas",
    `{"entries":[[1,{"name":"The Old Bow","stars":3,"ticks":930,"sketch":[]}]]}`,
  )
  tab.click(css("#night-1"))
  cross_the_arch(tab)
  expect tab.is_visible("They meet, under a new constellation")
  tab.click("All nights")
  expect shown(tab, "#night-1 small") == "The Old Bow|3 of 3 stars, 15.5 s"
}

test "an atlas that can't be read counts as empty" {
  tab = open_game()
  tab.store(:local, "atlas", "not an atlas")
  tab.reload()
  expect tab.count(css("small", text: "Not yet crossed")) == 7
}

test "turning the sound off is remembered" {
  tab = open_game()
  tab.click("Turn sound off")
  tab.reload()
  expect tab.is_visible("Turn sound on") and not tab.is_visible("Turn sound off")
}
