// One frame, from the back to the front.
import browser
import ../aiming
import ../camera { Camera }
import ../layout { Covers }
import ../scene { Scene }
import ./finale
import ./guides
import ./ink { Pen, gold }
import ./lanterns
import ./lovers
import ./magpies
import ./map
import ./sky
import ./storms

const fade_in_seconds = 0.5

pub fn draw(pen: Pen, river: HTMLCanvasElement, scene: Scene, camera: Camera) {
  // The flock is always drawn, and once the constellation starts to light, it's behind the stars
  // and the lovers.
  claim magpies.draw called
  claim before magpies.draw(_, _, _, _, _) {
    if scene.constellation is not none and scene.share_lit() > 0.0 {
      finale.draw never called
        and lovers.draw_herdsman never called
        and lovers.draw_weaver never called
    }
  }

  // So are her lanterns.
  claim lanterns.draw called
  claim before lanterns.draw(_, _, _, _) {
    if scene.constellation is not none and scene.share_lit() > 0.0 { finale.draw never called }
  }

  pen.line_cap = :round
  pen.line_join = :round
  sky.draw(pen, river, camera, scene.dawn(), scene.time)
  draw_weather(pen, scene, camera)
  if scene.constellation is some(figure) and scene.share_lit() > 0.0 {
    draw_flock(pen, scene, camera)
    finale.draw(pen, figure, camera, scene.share_lit(), scene.time)
    draw_herdsman(pen, scene, camera)
  } else {
    draw_herdsman(pen, scene, camera)
    draw_flock(pen, scene, camera)
  }

  draw_weaver(pen, scene, camera)

  // Each night fades in, so that a new one doesn't start with a jolt.
  if scene.time < fade_in_seconds {
    pen.fill_style = "rgb(9 13 44 / {(1.0 - scene.time / fade_in_seconds).to_fixed(2)})"
    pen.fill_rect(0, 0, camera.screen.x, camera.screen.y)
  }
}

pub fn draw_directions(pen: Pen, scene: Scene, covers: Covers) {
  map.draw(pen, scene.crossing, scene.camera.screen)
  guides.draw_bearings(pen, scene.crossing, scene.camera, covers, aiming.frame_of_weaver(scene))
}

// All of this clears away when the lovers meet.
fn draw_weather(pen: Pen, scene: Scene, camera: Camera) {
  crossing = scene.crossing
  ink.look_through(pen, camera)
  guides.draw_embers(pen, crossing, camera)
  if scene.calm() < 1.0 {
    pen.global_alpha = 1.0 - scene.calm()
    storms.draw(pen, crossing.night.storms, camera, scene.time)
    guides.draw_stars(pen, crossing, camera, scene.time)
    guides.draw_forecast(pen, crossing)
    lovers.draw_home_bank(pen, crossing.night.start, crossing.night.heading)
  }

  pen.restore()
}

fn draw_flock(pen: Pen, scene: Scene, camera: Camera) {
  ink.look_through(pen, camera)
  lanterns.draw(pen, scene.crossing.flock, scene.time, scene.lead)
  magpies.draw(pen, scene.crossing.flock, scene.crossing.weaver.heading, scene.time, scene.lead)
  pen.restore()
}

fn draw_herdsman(pen: Pen, scene: Scene, camera: Camera) {
  ink.look_through(pen, camera)
  lovers.draw_herdsman(pen, scene.crossing.night.herdsman, scene.time)
  pen.restore()
}

fn draw_weaver(pen: Pen, scene: Scene, camera: Camera) {
  ink.look_through(pen, camera)
  lovers.draw_weaver(pen, scene.figure, scene.crossing, scene.time, scene.lead)
  for spark in scene.sparks {
    ink.sparkle(pen, spark.position, spark.size * spark.life, gold.css(alpha: spark.life + 0.3))
  }

  pen.restore()
}
