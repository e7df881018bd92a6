// A crossing as it's watched: the rules' ticks fitted to the screen's frames, and the timing of its
// ending.
import ./camera { Camera }
import ./constellation { Constellation }
import ./crossing { Crossing, Ending, Event, Intent }
import ./figure { Figure }
import ./night { Night }
import ./sparks { Spark }
import ./ticks
import ./vector { Vector }

// The sky starts to pale this long before dawn.
const twilight_seconds = 22.0

// The last moment plays out before its card appears, so a late press of Space can't dismiss it.
const lingering_seconds = 1.8

// After the lovers meet, the camera rests on them, and then pulls back as the stars light.
const embrace_seconds = 1.5
const lighting_seconds = 3.2

pub type Scene {
  pub readonly crossing: Crossing,
  pub readonly figure: Figure,
  // aiming.stet moves this, once a frame.
  pub camera: Camera,
  pub readonly sparks: List<Spark> = [],
  pub readonly constellation: Constellation? = none,
  pub readonly time: F64 = 0.0,
  pub readonly seconds_since_end: F64 = 0.0,
  // The seconds that have passed since the last tick. The picture runs ahead by this much.
  pub readonly lead: F64 = 0.0,
}
  // There's a constellation exactly when the lovers have met, with a star for each of her steps.
  claim (@constellation is not none) == (@crossing.phase == :over(:met))
  claim if @constellation is some(figure) {
    figure.stars.size == @crossing.steps.size
      and every i, step in @crossing.steps { identical(figure.stars[i], step.place) }
  }

pub fn Scene.new(night: Night, screen: Vector) -> Scene {
  crossing = Crossing(night)
  Scene { camera: camera.following(crossing.weaver, screen), figure: Figure(crossing), crossing }
}

// Lets time pass, and returns how many ticks have fallen due.
pub fn Scene.pass(edit self, seconds: F64) -> Int {
  @time += seconds
  due = ((@lead + seconds) / ticks.length).floor()
  @lead += seconds - due * ticks.length
  due.to_int_clamped(0, 1000)
}

pub fn Scene.tick(edit self, intent: Intent) -> List<Event> {
  events = @crossing.tick(intent)
  if @crossing.is_over() { @seconds_since_end += ticks.length }
  @figure.follow(@crossing, @time)
  if events.has(:ended(:met)) { @constellation = constellation.left_by(@crossing) }
  sparks.burn(edit @sparks)
  for event in events { @sparks.append(sparks.kindled_by(event)) }
  events
}

pub fn Scene.let_go_of_lantern(edit self) { @crossing.let_go_of_lantern() }

pub fn Scene.is_embrace_over(self) -> Bool { @seconds_since_end >= embrace_seconds }

// How much of the constellation has lit, from 0 to 1.
pub fn Scene.share_lit(self) -> F64 {
  ((@seconds_since_end - embrace_seconds) / lighting_seconds).clamp(0.0, 1.0)
}

// The scene as it will be once the last star has lit.
pub fn Scene.fully_lit(self) -> Scene {
  Scene { ..self, seconds_since_end: @seconds_since_end + embrace_seconds + lighting_seconds }
}

// How far the storms and the dawn have cleared since the lovers met, from 0 to 1.
pub fn Scene.calm(self) -> F64 {
  if @constellation is none { 0.0 } else { min(1.0, @seconds_since_end / embrace_seconds) }
}

pub fn Scene.ending_to_show(self) -> Ending? {
  :over(ending) = @crossing.phase else return none
  delay = lingering_seconds + if ending == :met { embrace_seconds } else { 0.0 }
  if @seconds_since_end >= delay { ending } else { none }
}

// From 0 in the deep of night to 1 at sunrise.
pub fn Scene.dawn(self) -> F64 {
  seconds_left = ticks.in_seconds(@crossing.ticks_until_dawn())
  (1.0 - seconds_left / twilight_seconds).clamp(0.0, 1.0) * (1.0 - @calm())
}

test "a second is sixty ticks at any frame rate" {
  for rate in [24, 60, 144] {
    night = Night { title: "", herdsman: Vector {}, seconds_until_dawn: 9 }
    var scene = Scene(night, Vector { x: 800.0, y: 600.0 }), due = 0
    for _ in 0..rate { due += scene.pass(1.001 / F64(rate)) }
    expect due == 60
  }
}
