// Plays a run in the page, and the same run beside it with no page, which says what the page ought
// to show. It's a second opinion, so it shares no code with game.stet or stage.stet.
import test_tabs { BrowserTab, TestColor, css, wait }
import ../aiming { aim_camera }
import ../input/controls { Controls, Pointer }
import ../layout { Covers, Layout }
import ../night { Kind }
import ../nights
import ../pilot { Pilot }
import ../scene { Scene }
import ../vector { Vector }
import ./tabs { frame_of, frames_a_second, shown }

pub const one_frame = 1s / frames_a_second
const frame_seconds = 1.0 / F64(frames_a_second)

// Headings for `steer`, which take her across the first night.
pub const gentle_run = [-0.28, -0.22, 0.3, 0.42, 0.62]
pub const swerving_run = [0.55, -0.75, 0.3, 0.42, 0.47]

// A point in the direction of a heading, as seen from the middle of an 800x600 window.
pub fn mouse_for(heading: F64) -> Vector {
  Vector { x: (400.0 + heading.cos() * 290.0).round(), y: (300.0 + heading.sin() * 290.0).round() }
}

// Only the run behind the title has a pilot.
pub data Twin {
  tab: BrowserTab,
  scene: Scene,
  controls: Controls = Controls(),
  pilot: Pilot? = none,
}

// Call this as the page starts that night.
pub fn Twin.new(tab: BrowserTab, night: nights.Number, kind: Kind = :plain) -> Twin {
  Twin { tab, scene: Scene(nights.numbered(night, kind: kind), frame_of(tab, "canvas").size) }
}

// Call this as the page shows the title.
pub fn Twin.behind_title(tab: BrowserTab) -> Twin { Twin { ..Twin(tab, 2), pilot: Pilot() } }

// Lets a whole number of frames pass. This takes it that no hint comes near her.
pub fn Twin.play(edit self, time: Duration) {
  wait(time)
  for _ in 0..time.ms() / one_frame.ms() { @play_frame(Covers {}) }
}

// This is slower than `play`, since in each frame it measures the hint, and expects to see her.
pub fn Twin.watch(edit self, time: Duration) {
  for _ in 0..time.ms() / one_frame.ms() {
    wait(one_frame)
    has_hint = shown(@tab, ".advice") != ""
    @play_frame(if has_hint { Covers { hint: frame_of(@tab, ".advice") } } else { Covers {} })
    if @scene.time > 0.5 and @scene.crossing.phase is :waiting | :running { expect @shows_her() }
  }
}

fn Twin.play_frame(edit self, covers: Covers) {
  for _ in 0..@scene.pass(frame_seconds) {
    if edit @pilot is some(pilot) {
      _ = @scene.tick(pilot.decide(@scene.crossing))
      if @scene.ending_to_show() is not none { self = Twin.behind_title(@tab) }
    } else {
      _ = @scene.tick(@controls.intent(@scene.crossing.weaver, @scene.camera))
    }
  }

  layout: Layout = if @pilot is not none {
    :title(frame_of(@tab, ".room"))
  } else if @scene.constellation is none {
    :run(covers)
  } else {
    :finale(none, none)
  }

  aim_camera(edit @scene, frame_seconds, copy @scene.camera.screen, layout)
}

fn Twin.point_at(edit self, point: Vector) {
  @tab.point_at(css("canvas"), point.x, point.y)
  @controls.follow(Pointer { point })
}

pub fn Twin.aim(edit self, heading: F64) { @point_at(mouse_for(heading)) }

// Puts the mouse a little way from her, toward a place in the sky.
pub fn Twin.point_toward(edit self, goal: Vector, pixels: F64 = 80.0) {
  here = @scene.crossing.weaver.position
  target = @scene.camera.to_screen(here) + (goal - here).with_length(pixels)
  @point_at(Vector { x: target.x.round(), y: target.y.round() })
}

pub fn Twin.leap(edit self) {
  @tab.press("space")
  @controls.leap()
}

pub fn Twin.finger_down(edit self, x: F64, y: F64) {
  @tab.finger_down(css("canvas"), x, y)
  @controls.press(Pointer { point: Vector { x, y }, finger: 1 })
}

pub fn Twin.finger_move(edit self, x: F64, y: F64) {
  @tab.finger_move(css("canvas"), x, y)
  @controls.follow(Pointer { point: Vector { x, y }, finger: 1 })
}

// Leaves the mouse alone until she's near the first star, and then holds it at each heading.
pub fn Twin.steer(edit self, headings: [F64]) {
  @play(5600ms)
  for heading in headings {
    @aim(heading)
    @play(2200ms)
  }
}

// Aims at the next star for a second, or at `otherwise` if there's none left.
pub fn Twin.chase_star(edit self, otherwise: Vector) {
  goal = @scene.crossing.stars.next() else otherwise
  @aim((goal - @scene.crossing.weaver.position).angle())
  @play(1s)
}

// Keeps the mouse toward each place in turn, and then toward him, until the night ends.
pub fn Twin.run_by(edit self, places: [(F64, F64)]) {
  var way = places.map(((x, y)) => Vector { x, y })
  while not @scene.crossing.is_over() {
    if way.first() is some(place) and place.distance_to(@scene.crossing.weaver.position) < 250.0 {
      way.remove(0)
    }

    @point_toward(copy (way.first() else @scene.crossing.night.herdsman), pixels: 100.0)
    @play(1s)
  }
}

// Plays on until the card comes up, which has to be for the lovers' meeting.
pub fn Twin.play_to_card(edit self) {
  while @scene.ending_to_show() is none { @play(one_frame) }
  expect @tab.is_visible("Run again")
}

// Steers her across the first night, as far as its card.
pub fn Twin.cross_the_arch(edit self, headings: [F64] = gentle_run) {
  @steer(headings)
  @play_to_card()
}

// The page's color at a place in the sky.
pub fn Twin.color_at(self, place: Vector) -> TestColor {
  point = @scene.camera.to_screen(place)
  @tab.color_at(css("canvas"), point.x, point.y)
}

// Whether the page has her pink robe where this run does.
pub fn Twin.shows_her(self) -> Bool {
  @color_at(@scene.figure.feet.blend(@scene.figure.waist(), 0.5)).r > 200
}

// The same for her dot on the first night's map, in an 800x600 window. That fits the 2,800 units
// between the banks into 136 pixels, and her bank is at (27, 548). If she goes south of the banks,
// it shifts by half as far to stay centered.
pub fn Twin.shows_her_on_map(self) -> Bool {
  place = @scene.crossing.weaver.position
  shift = Vector { y: max(0.0, place.y) / 2.0 }
  point = Vector { x: 27.0, y: 548.0 } + (place - shift) * (136.0 / 2800.0)
  @tab.color_at(css("canvas"), point.x, point.y) == TestColor { r: 255, g: 208, b: 212, a: 255 }
}
