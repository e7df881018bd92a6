// One frame, from the back to the front.
import browser
import ../scene { Scene }
import ./ink { Pen }
import ./lovers
import ./magpies
import ./sky

pub fn draw(pen: Pen, river: HTMLCanvasElement, scene: Scene) {
  crossing = scene.crossing
  pen.line_cap = :round
  pen.line_join = :round
  sky.draw(pen, river, scene.camera, scene.dawn(), scene.time)

  ink.look_through(pen, scene.camera)
  lovers.draw_home_bank(pen, crossing.night.start, crossing.night.heading)
  lovers.draw_herdsman(pen, crossing.night.herdsman, scene.time)
  magpies.draw(pen, crossing.flock, crossing.weaver.heading, scene.time, scene.lead)
  lovers.draw_weaver(pen, scene.figure, crossing, scene.time, scene.lead)
  pen.restore()
}
