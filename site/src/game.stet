// The state of the page, and what moves it on.
import ./nights
import ./pilot { Pilot }
import ./scene { Scene }
import ./vector { Vector }

pub var scene = Scene(nights.numbered(6), window_size())
var pilot = Pilot()

pub fn window_size() -> Vector {
  (width, height) = Window.size()
  Vector { x: F64(max(width, 1)), y: F64(max(height, 1)) }
}

pub fn advance(seconds: F64) {
  for _ in 0..@scene.pass(seconds) { _ = @scene.tick(@pilot.decide(@scene.crossing)) }
  @scene.aim_camera(seconds, window_size())
}
