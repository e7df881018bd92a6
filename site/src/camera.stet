// Which part of the sky is on the screen. Screen sizes and places are in CSS pixels.
import ./vector { Vector, toward }
import ./weaver { Weaver }

// `center` is the place in the sky that's in the middle of the screen.
pub data Camera { center: Vector, zoom: F64, screen: Vector }

pub fn Camera.to_screen(self, place: Vector) -> Vector { (place - @center) * @zoom + @screen / 2.0 }

// Whether anything within `margin` of a place could be on the screen.
pub fn Camera.shows(self, place: Vector, margin: F64) -> Bool {
  (place.x - @center.x).abs() < @screen.x / 2.0 / @zoom + margin
    and (place.y - @center.y).abs() < @screen.y / 2.0 / @zoom + margin
}

// Every screen shows about the same area of sky, and more of it is ahead of her than behind.
pub fn following(weaver: Weaver, screen: Vector) -> Camera {
  zoom = (screen.x * screen.y).sqrt() / 920.0
  way = toward(weaver.heading)
  lead = Vector { x: way.x * screen.x * 0.2, y: way.y * screen.y * 0.23 } / zoom
  Camera { center: weaver.position + lead, zoom, screen }
}

// A part of the screen.
pub data Frame { corner: Vector, size: Vector }

pub fn Frame.far_corner(self) -> Vector { @corner + @size }

pub fn Frame.has(self, point: Vector) -> Bool {
  @corner.x <= point.x <= @far_corner().x and @corner.y <= point.y <= @far_corner().y
}

pub fn Frame.inset(self, margin: F64) -> Frame {
  size = Vector { x: max(1.0, @size.x - 2.0 * margin), y: max(1.0, @size.y - 2.0 * margin) }
  Frame { corner: @corner + (@size - size) / 2.0, size }
}

// The closest view that has all of these places in the frame.
pub fn framing(places: [Vector], frame: Frame, screen: Vector) -> Camera {
  var low = places.first() else Vector {}
  var high = low
  for place in places {
    low = Vector { x: min(low.x, place.x), y: min(low.y, place.y) }
    high = Vector { x: max(high.x, place.x), y: max(high.y, place.y) }
  }

  span = high - low
  zoom = min(frame.size.x / max(span.x, 1.0), frame.size.y / max(span.y, 1.0))
  off_center = frame.corner + frame.size / 2.0 - screen / 2.0
  Camera { center: low.blend(high, 0.5) - off_center / zoom, zoom, screen }
}

// Pulls back and shifts, by no more than it has to, until all that's within `reach` of a place,
// across and down, is in the frame.
pub fn Camera.keep_in(edit self, frame: Frame, place: Vector, reach: Vector) {
  point = @to_screen(place)
  @zoom = min(@zoom, min(frame.size.x / reach.x, frame.size.y / reach.y) / 2.0)
  (low, high) = (frame.corner + reach * @zoom, frame.far_corner() - reach * @zoom)
  kept = Vector { x: max(low.x, min(point.x, high.x)), y: max(low.y, min(point.y, high.y)) }
  @center = place - (kept - @screen / 2.0) / @zoom
}

// Moves part of the way to another view, lagging behind it by about `lag` seconds.
pub fn Camera.chase(edit self, target: Camera, seconds: F64, lag: F64) {
  share = 1.0 - (-seconds / lag).exp()
  @center = @center.blend(target.center, share)

  // Blending the size of the view, and not the zoom, keeps a spot still as the camera pulls back.
  @zoom = 1.0 / (1.0 / @zoom + (1.0 / target.zoom - 1.0 / @zoom) * share)
  @screen = target.screen
}

test "a place in the sky has a point on the screen, and shows if it's near enough to the edge" {
  camera = Camera { center: Vector { x: 100.0 }, zoom: 2.0, screen: Vector { x: 800.0, y: 600.0 } }
  expect camera.to_screen(Vector { x: 110.0, y: -50.0 }) == Vector { x: 420.0, y: 200.0 }
  expect camera.shows(Vector { x: 305.0 }, 10.0) and not camera.shows(Vector { x: 315.0 }, 10.0)
}

test "a framing fills the frame one way, and is centered in it the other" {
  frame = Frame { corner: Vector { x: 10.0, y: 20.0 }, size: Vector { x: 200.0, y: 200.0 } }
  (left, right) = (Vector { x: -400.0, y: 100.0 }, Vector { x: 400.0, y: -300.0 })
  camera = framing([left, Vector {}, right], frame, Vector { x: 800.0, y: 600.0 })
  expect camera.to_screen(left) == Vector { x: 10.0, y: 170.0 }
  expect camera.to_screen(right) == Vector { x: 210.0, y: 70.0 }
}
