// How the weaver looks from one tick to the next. The rules know her only as a point, and this
// adds the arc of a leap, the dip of a tired bird, the tumble of a fall and the flutter of her
// silks.
import math { pi }
import ./crossing { Crossing, falling_ticks }
import ./ticks
import ./vector { Vector, toward }

const leap_height = 92.0
const fall_depth = 230.0

// The share of a fall that passes before the thread takes her weight.
const share_dropping = 0.46

const ribbon_links = 24
const link_length = 5.5

pub type Figure {
  pub readonly feet: Vector,
  pub readonly velocity: Vector = Vector {},
  // From -1, facing left, to 1.
  pub readonly facing: F64,
  pub readonly lean: F64 = 0.0,
  pub readonly opacity: F64 = 1.0,
  pub readonly is_on_thread: Bool = false,
  pub readonly ribbons: List<List<Vector>>,
  // How far her feet are from her true place, so that they meet the back of the bird.
  dip: Vector = Vector {},
}

pub fn Figure.new(crossing: Crossing) -> Figure {
  feet = crossing.weaver.position
  Figure {
    feet,
    facing: (1.0).copysign(crossing.weaver.heading.cos()),
    ribbons: List.filled(2, List.filled(ribbon_links, feet + Vector { y: -50.0 })),
  }
}

pub fn Figure.waist(self) -> Vector {
  @feet + Vector { x: @lean.sin() * @facing, y: -@lean.cos() } * 45.0
}

// One tick.
pub fn Figure.follow(edit self, crossing: Crossing, time: F64) {
  @dip = @dip.blend(dip_to_carrier(crossing), 0.3)
  feet = @next_feet(crossing)
  @velocity = (feet - @feet) / ticks.length
  @feet = feet
  @lean = ticks.eased(@lean, wanted_lean(crossing), 0.15)

  way = if crossing.phase == :over(:met) { 1.0 } else { crossing.weaver.heading.cos() }
  @facing = ticks.eased(@facing, (1.0).copysign(way), 0.06)
  if crossing.phase is :over(:dawn) | :over(:out_of_thread) {
    @opacity = ticks.eased(@opacity, 0.0, 0.8)
  }

  @is_on_thread = match crossing.phase {
    :falling(elapsed) => crossing.threads > 0 and share_fallen(elapsed) > share_dropping * 0.7
    :waiting => not crossing.steps.is_empty()
    else => false
  }

  for strand in 0..@ribbons.size { @flutter(strand, time) }
}

fn dip_to_carrier(crossing: Crossing) -> Vector {
  id = crossing.flock.carrier else return Vector { y: F64(crossing.ticks_on_air) * 1.2 }
  bird = crossing.flock.birds[id]
  side = toward(crossing.weaver.heading + pi / 2.0)
  side * (bird.position - crossing.weaver.position).along(side) + Vector { y: bird.sag }
}

fn Figure.next_feet(self, crossing: Crossing) -> Vector {
  match crossing.phase {
    :waiting => crossing.weaver.position
    :running => crossing.weaver.position + @dip - Vector { y: height(crossing) }
    :falling(elapsed) => in_fall(crossing, share_fallen(elapsed))
    :over(:met) => @feet.blend(crossing.night.herdsman - Vector { x: 34.0 }, 0.07)
    :over(:dawn) => @feet + Vector { y: -0.6 }
    :over(:out_of_thread) => @feet + Vector { y: 3.0 }
  }
}

fn height(crossing: Crossing) -> F64 {
  share = crossing.weaver.leap_progress() else return 0.0
  4.0 * leap_height * share * (1.0 - share)
}

fn share_fallen(elapsed: Int) -> F64 { F64(elapsed) / F64(falling_ticks - 1) }

fn in_fall(crossing: Crossing, share: F64) -> Vector {
  dropped = if crossing.threads == 0 { share } else { min(1.0, share / share_dropping) }
  low = crossing.weaver.position
    + toward(crossing.weaver.heading) * (70.0 * dropped)
    + Vector { y: 16.0 + fall_depth * dropped * dropped }
  if crossing.threads == 0 or share <= share_dropping { return low }

  drawn_back = (share - share_dropping) / (1.0 - share_dropping)
  low.blend(crossing.safe_step().place, 0.5 - (drawn_back * pi).cos() / 2.0)
}

fn wanted_lean(crossing: Crossing) -> F64 {
  match crossing.phase {
    :running if crossing.weaver.leap_progress() is some(share) => 0.5 - share * 0.5
    :running => 0.17
    :falling(_) | :over(:out_of_thread) => -0.7
    else => 0.0
  }
}

// Each link is blown by the breeze, and then pulled back toward the link before it.
fn Figure.flutter(edit self, strand: Int, time: F64) {
  phase = F64(strand) * 2.1
  breeze = Vector { x: -1.1 * @facing, y: -0.3 + F64(strand) * 0.45 }
  var anchor = @waist() + Vector { y: -8.0 + F64(strand) * 9.0 }
  for i, edit link in @ribbons[strand] {
    wave = (time * 5.0 - F64(i) * 0.42 + phase).sin() * 1.25
    slack = if i == 0 { 0.0 } else { link_length }
    link = anchor + (link + breeze + Vector { y: wave } - anchor).limited_to(slack)
    anchor = link
  }
}
