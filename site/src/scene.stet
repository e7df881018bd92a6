// A crossing as it's watched: the rules' ticks fitted to the screen's frames, and the camera.
import ./camera { Camera, Frame }
import ./constellation { Constellation }
import ./crossing { Crossing, Ending, Event, Intent }
import ./figure { Figure }
import ./lantern { ring_radius }
import ./night { Night }
import ./sparks { Spark }
import ./ticks
import ./vector { Vector }

// The sky starts to pale this long before dawn.
const twilight_seconds = 22.0

// The last moment plays out before its card appears, so a late press of Space can't dismiss it.
const lingering_seconds = 1.8

// After the lovers meet, the camera rests on them, and then pulls back as the stars light.
const embrace_seconds = 1.5
const lighting_seconds = 3.2

// She and her ribbons stay within this of her waist, across and down, as she runs behind the title.
const weaver_reach = Vector { x: 140.0, y: 115.0 }

// Without her ribbons, she stays within this of it.
const body_reach = Vector { x: 50.0, y: 50.0 }

const pixels_below_hint = 3.0

pub type Scene {
  pub readonly crossing: Crossing,
  pub readonly figure: Figure,
  pub readonly camera: Camera,
  pub readonly sparks: List<Spark> = [],
  pub readonly constellation: Constellation? = none,
  pub readonly time: F64 = 0.0,
  pub readonly seconds_since_end: F64 = 0.0,
  // The seconds that have passed since the last tick. The picture runs ahead by this much.
  pub readonly lead: F64 = 0.0,
}
  // There's a constellation exactly when the lovers have met, with a star for each of her steps.
  claim (@constellation is not none) == (@crossing.phase == :over(:met))
  claim if @constellation is some(figure) {
    figure.stars.size == @crossing.steps.size
      and every i, step in @crossing.steps { identical(figure.stars[i], step.place) }
  }

pub fn Scene.new(night: Night, screen: Vector) -> Scene {
  crossing = Crossing(night)
  Scene { camera: camera.following(crossing.weaver, screen), figure: Figure(crossing), crossing }
}

// Lets time pass, and returns how many ticks have fallen due.
pub fn Scene.pass(edit self, seconds: F64) -> Int {
  @time += seconds
  due = ((@lead + seconds) / ticks.length).floor()
  @lead += seconds - due * ticks.length
  due.to_int_clamped(0, 1000)
}

pub fn Scene.tick(edit self, intent: Intent) -> List<Event> {
  events = @crossing.tick(intent)
  if @crossing.is_over() { @seconds_since_end += ticks.length }
  @figure.follow(@crossing, @time)
  if events.has(:ended(:met)) { @constellation = constellation.left_by(@crossing) }
  sparks.burn(edit @sparks)
  for event in events { @sparks.append(sparks.kindled_by(event)) }
  events
}

pub fn Scene.let_go_of_lantern(edit self) { @crossing.let_go_of_lantern() }

// Behind the title, she stays in `room`, which its words leave empty. `card` is the top left corner
// of the closing card, once that has come up, and `sound_button` is in the top right corner.
// While there's a `hint`, she stays below it.
pub fn Scene.aim_camera(
  edit self,
  seconds: F64,
  screen: Vector,
  is_behind_title: Bool,
  card: Vector? = none,
  sound_button: Frame? = none,
  room: Frame? = none,
  hint: Frame? = none,
) {
  if @constellation is not none and not is_behind_title {
    finale = @view_of_finale(screen, card else likely_card(screen), sound_button)
    @camera.chase(finale, seconds, 0.55)
    return
  }

  var target = @view_of_weaver(screen)
  if is_behind_title {
    target.center = target.center - room_for_title(screen) / target.zoom
  }

  @camera.chase(target, seconds, 0.35)
  if room is some(frame) { @camera.keep_in(frame, @figure.waist(), weaver_reach) }
  if hint is some(frame) { @keep_below(frame) }
}

fn Scene.keep_below(edit self, hint: Frame) {
  // A fall brings up its hint as it begins. She drops clear of that, so the view needn't jump.
  if @crossing.phase is :falling(_) and not @figure.is_on_thread { return }
  corner = Vector { y: hint.far_corner().y }
  below = Frame { corner, size: @camera.screen - corner }.inset(pixels_below_hint)
  @camera.keep_in(below, @waist_as_drawn(), body_reach)
}

fn Scene.waist_as_drawn(self) -> Vector { @figure.waist() + @figure.velocity * @lead }

// The part of the screen that she's in, her ribbons aside.
pub fn Scene.frame_of_weaver(self) -> Frame {
  corner = @camera.to_screen(@waist_as_drawn() - body_reach)
  Frame { corner, size: body_reach * (2.0 * @camera.zoom) }
}

fn Scene.view_of_weaver(self, screen: Vector) -> Camera {
  var weaver = copy @crossing.weaver
  if @crossing.phase == :running {
    weaver.position = weaver.position + weaver.velocity() * @lead
  }

  if @crossing.phase is :falling(_) { weaver.position = @figure.feet }
  camera.following(weaver, screen)
}

fn room_for_title(screen: Vector) -> Vector {
  if screen.x > screen.y { Vector { x: screen.x * 0.24 } } else { Vector { y: screen.y * 0.12 } }
}

fn Scene.view_of_finale(self, screen: Vector, card: Vector, sound_button: Frame?) -> Camera {
  if @seconds_since_end >= embrace_seconds {
    (left, below) = clear_of(beside(card, screen), sound_button)
    margin = min(screen.x, screen.y) * 0.09
    (first, second) =
      (@overview(left.inset(margin), screen), @overview(below.inset(margin), screen))
    return if first.zoom >= second.zoom { first } else { second }
  }

  zoom = camera.following(@crossing.weaver, screen).zoom * 1.6
  Camera { center: @crossing.night.herdsman - Vector { y: 40.0 }, zoom, screen }
}

// The view that has every foothold, the lovers' bank and any ring of lanterns in a frame.
pub fn Scene.overview(self, frame: Frame, screen: Vector) -> Camera {
  herdsman = @crossing.night.herdsman
  bank = [herdsman + Vector { x: 150.0, y: 60.0 }, herdsman - Vector { x: 60.0, y: 90.0 }]
  var places = @crossing.steps.map(step => step.place) + bank
  if not @crossing.flock.lanterns.is_empty() {
    corner = Vector { x: ring_radius, y: ring_radius }
    places.extend([herdsman - corner, herdsman + corner])
  }

  camera.framing(places, frame, screen)
}

// The camera starts to pull back before there's a card to measure. style.css puts the card on the
// right of a wide screen, and at the bottom of a tall one.
fn likely_card(screen: Vector) -> Vector {
  if screen.x > screen.y { Vector { x: screen.x - 360.0 } } else { Vector { y: screen.y - 330.0 } }
}

// The part of the screen that's left of the card or above it, whichever has more room.
fn beside(card: Vector, screen: Vector) -> Frame {
  size = if card.x > card.y {
    Vector { ..screen, x: card.x }
  } else {
    Vector { ..screen, y: card.y }
  }

  Frame { corner: Vector {}, size }
}

// The part of a frame at the screen's top left that's left of the button, and the part below it.
fn clear_of(frame: Frame, button: Frame?) -> (Frame, Frame) {
  box = button else return (frame, frame)
  drop = Vector { y: box.far_corner().y }
  left = Frame { ..frame, size: Vector { ..frame.size, x: min(frame.size.x, box.corner.x) } }
  (left, Frame { corner: drop, size: frame.size - drop })
}

// How much of the constellation has lit, from 0 to 1.
pub fn Scene.share_lit(self) -> F64 {
  ((@seconds_since_end - embrace_seconds) / lighting_seconds).clamp(0.0, 1.0)
}

// The scene as it will be once the last star has lit.
pub fn Scene.fully_lit(self) -> Scene {
  Scene { ..self, seconds_since_end: @seconds_since_end + embrace_seconds + lighting_seconds }
}

// How far the storms and the dawn have cleared since the lovers met, from 0 to 1.
pub fn Scene.calm(self) -> F64 {
  if @constellation is none { 0.0 } else { min(1.0, @seconds_since_end / embrace_seconds) }
}

pub fn Scene.ending_to_show(self) -> Ending? {
  :over(ending) = @crossing.phase else return none
  delay = lingering_seconds + if ending == :met { embrace_seconds } else { 0.0 }
  if @seconds_since_end >= delay { ending } else { none }
}

// From 0 in the deep of night to 1 at sunrise.
pub fn Scene.dawn(self) -> F64 {
  seconds_left = ticks.in_seconds(@crossing.ticks_until_dawn())
  (1.0 - seconds_left / twilight_seconds).clamp(0.0, 1.0) * (1.0 - @calm())
}

test "a second is sixty ticks at any frame rate" {
  for rate in [24, 60, 144] {
    night = Night { title: "", herdsman: Vector {}, seconds_until_dawn: 9 }
    var scene = Scene(night, Vector { x: 800.0, y: 600.0 }), due = 0
    for _ in 0..rate { due += scene.pass(1.001 / F64(rate)) }
    expect due == 60
  }
}
