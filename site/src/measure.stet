// Measures the page. Its parts' sizes depend on their words, the window and the browser's fonts, so
// they can't be worked out ahead.
import page
import ./camera { Frame }
import ./layout { Covers, Layout }
import ./vector { Vector }

pub fn window_size() -> Vector {
  (width, height) = Window.size()
  Vector { x: F64(max(width, 1)), y: F64(max(height, 1)) }
}

pub fn title() -> Layout { :title(box_of(".room")) }

pub fn run() -> Layout {
  :run(Covers { gauges: box_of(".gauges dl"), hint: box_of(".advice"), buttons: box_of(".thumb") })
}

pub fn finale() -> Layout { :finale(box_of(".meeting")?.corner, box_of(".sound")) }

// Where an element of the page is, if it's there. A hint with no words has no height.
fn box_of(selector: Str) -> Frame? {
  box = try page.rect(selector)
  if box.height == 0.0 { return none }
  Frame { corner: Vector { x: box.x, y: box.y }, size: Vector { x: box.width, y: box.height } }
}
