// The skies, runs and windows that the rules' tests share.
import ./crossing { Crossing, Event, Intent }
import ./flock { Flock }
import ./night { Kind, Night, Storm }
import ./nights
import ./pilot { Pilot }
import ./scene { Scene }
import ./vector { Vector }

// She starts at (0, 0) facing along x, and both he and the dawn are far off.
pub fn open_sky() -> Night {
  Night { title: "Open sky", herdsman: Vector { x: 90_000.0 }, seconds_until_dawn: 600 }
}

// A wall of storm across her way, from x - radius to x + radius.
pub fn wall(x: F64, radius: F64) -> Storm {
  Storm { shape: :rift, from: Vector { x, y: -900.0 }, to: Vector { x, y: 900.0 }, radius }
}

pub fn walled(x: F64, radius: F64) -> Night {
  Night { ..open_sky(), storms: [wall(x, radius)], herdsman: Vector { x: 1500.0 } }
}

pub fn three_in_a_row(birds_to_a_lantern: Size? = 10) -> Night {
  stars = [400.0, 800.0, 1200.0].map(x => Vector { x })
  Night { ..open_sky(), herdsman: Vector { x: 4800.0 }, stars, birds_to_a_lantern }
}

pub fn falls(events: [Event]) -> Int { events.count(event => event == :fell) }

// She runs straight to `x`, and mustn't fall on the way.
pub fn run_to(edit crossing: Crossing, x: F64) {
  while crossing.weaver.position.x < x { expect falls(crossing.tick(Intent {})) == 0 }
}

// The bird that has a numbered foothold.
pub fn holder(flock: Flock, number: Int) -> Int {
  flock.birds.find_where(bird => bird.number() == number) else panic("no bird has that foothold")
}

// The pilot runs a night to its end, and `watch` sees the crossing after each tick.
pub fn watch_pilot(night: Night, screen: Vector, watch: fn(Crossing)) -> Scene {
  var scene = Scene(night, screen), pilot = Pilot()
  while not scene.crossing.is_over() {
    _ = scene.tick(pilot.decide(scene.crossing))
    watch(scene.crossing)
  }

  scene
}

pub fn piloted(number: nights.Number, kind: Kind = :plain, screen: Vector = usual_window) -> Scene {
  watch_pilot(nights.numbered(number, kind: kind), screen, _ => {})
}

pub const usual_window = Vector { x: 800.0, y: 600.0 }

// As a test's parameter, this is any window from 568x320 or 320x568 up.
pub data AnyWindow { is_wide: Bool, extra_width: u8, extra_height: u8 }

pub fn AnyWindow.size(self) -> Vector {
  least = if @is_wide { Vector { x: 568.0, y: 320.0 } } else { Vector { x: 320.0, y: 568.0 } }
  least + Vector { x: F64(@extra_width), y: F64(@extra_height) } * 7.0
}
