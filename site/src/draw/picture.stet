// One frame, from the back to the front.
import browser
import ../scene { Scene }
import ./guides
import ./ink { Pen, gold }
import ./lovers
import ./magpies
import ./map
import ./sky
import ./storms

pub fn draw(pen: Pen, river: HTMLCanvasElement, scene: Scene, shows_way: Bool) {
  crossing = scene.crossing
  pen.line_cap = :round
  pen.line_join = :round
  sky.draw(pen, river, scene.camera, scene.dawn(), scene.time)

  ink.look_through(pen, scene.camera)
  storms.draw(pen, crossing.night.storms, scene.camera, scene.time)
  guides.draw_embers(pen, crossing, scene.camera)
  guides.draw_stars(pen, crossing.stars_left, scene.camera, scene.time)
  guides.draw_forecast(pen, crossing)
  lovers.draw_home_bank(pen, crossing.night.start, crossing.night.heading)
  lovers.draw_herdsman(pen, crossing.night.herdsman, scene.time)
  magpies.draw(pen, crossing.flock, crossing.weaver.heading, scene.time, scene.lead)
  lovers.draw_weaver(pen, scene.figure, crossing, scene.time, scene.lead)
  for spark in scene.sparks {
    ink.sparkle(pen, spark.position, spark.size * spark.life, gold.css(alpha: spark.life + 0.3))
  }

  pen.restore()
  if shows_way {
    guides.draw_bearings(pen, crossing, scene.camera)
    map.draw(pen, crossing, scene.camera.screen)
  }
}
