// What's in the sky on one night.
import ./vector { Vector }

// The two ways to cross a night.
pub type Kind = plain | lanterns

pub type Shape = cloud | rift

// No magpie will hold still within `radius` of the line from `from` to `to`.
pub data Storm { shape: Shape, from: Vector, to: Vector, radius: F64 }

pub data Night {
  title: Text,
  hint: Text = "",
  start: Vector = Vector {},
  heading: F64 = 0.0,
  herdsman: Vector,
  stars: List<Vector> = [],
  storms: List<Storm> = [],
  seconds_until_dawn: Int,
  // In a lantern crossing, each star that she holds takes this many birds from the bridge.
  birds_to_a_lantern: Size? = none,
}

pub fn Night.kind(self) -> Kind {
  if @birds_to_a_lantern is none { :plain } else { :lanterns }
}

pub fn Night.is_stormy_at(self, place: Vector) -> Bool {
  @storms.any(storm => place.distance_to_line(storm.from, storm.to) < storm.radius)
}
