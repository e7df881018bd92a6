// A crossing as it's watched: the rules' ticks fitted to the screen's frames, and the camera.
import ./camera { Camera }
import ./crossing { Crossing, Ending, Event, Intent }
import ./figure { Figure }
import ./night { Night }
import ./sparks { Spark }
import ./ticks
import ./vector { Vector }

// The sky starts to pale this long before dawn.
const twilight_seconds = 22.0

// The last moment plays out before its card appears, so a late press of Space can't dismiss it.
const lingering_seconds = 1.8

pub type Scene {
  pub readonly crossing: Crossing,
  pub readonly figure: Figure,
  pub readonly camera: Camera,
  pub readonly sparks: List<Spark> = [],
  pub readonly time: F64 = 0.0,
  pub readonly seconds_since_end: F64 = 0.0,
  // The seconds that have passed since the last tick. The picture runs ahead by this much.
  pub readonly lead: F64 = 0.0,
}

pub fn Scene.new(night: Night, screen: Vector) -> Scene {
  crossing = Crossing(night)
  Scene { camera: camera.following(crossing.weaver, screen), figure: Figure(crossing), crossing }
}

// Lets time pass, and returns how many ticks have fallen due.
pub fn Scene.pass(edit self, seconds: F64) -> Int {
  @time += seconds
  due = ((@lead + seconds) / ticks.length).floor()
  @lead += seconds - due * ticks.length
  due.to_int_clamped(0, 1000)
}

pub fn Scene.tick(edit self, intent: Intent) -> List<Event> {
  events = @crossing.tick(intent)
  if @crossing.is_over() { @seconds_since_end += ticks.length }
  @figure.follow(@crossing, @time)
  sparks.burn(edit @sparks)
  for event in events { @sparks.append(sparks.kindled_by(event)) }
  events
}

pub fn Scene.aim_camera(edit self, seconds: F64, screen: Vector) {
  var weaver = copy @crossing.weaver
  if @crossing.phase == :running {
    weaver.position = weaver.position + weaver.velocity() * @lead
  }

  if @crossing.phase is :falling(_) { weaver.position = @figure.feet }
  @camera.chase(camera.following(weaver, screen), seconds, 0.35)
}

pub fn Scene.ending_to_show(self) -> Ending? {
  :over(ending) = @crossing.phase else return none
  if @seconds_since_end >= lingering_seconds { ending } else { none }
}

// From 0 in the deep of night to 1 at sunrise.
pub fn Scene.dawn(self) -> F64 {
  seconds_left = F64(@crossing.ticks_until_dawn()) * ticks.length
  (1.0 - seconds_left / twilight_seconds).clamp(0.0, 1.0)
}

test "a second is sixty ticks at any frame rate" {
  for rate in [24, 60, 144] {
    night = Night { title: "", herdsman: Vector {}, seconds_until_dawn: 9 }
    var scene = Scene(night, Vector { x: 800.0, y: 600.0 }), due = 0
    for _ in 0..rate { due += scene.pass(1.001 / F64(rate)) }
    expect due == 60
  }
}
