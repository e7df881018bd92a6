// Runs a crossing with no player, behind the title. It has only the controls that a player has.
import ./crossing { Crossing, Intent }
import ./ticks
import ./vector { Vector, toward, turn_between }

const leaping_margin = 34.0

pub type Pilot { turn: F64 = 0.0 }

pub fn Pilot.new() -> Pilot { Pilot {} }

pub fn Pilot.decide(edit self, crossing: Crossing) -> Intent {
  weaver = crossing.weaver
  way = next_goal(crossing) - weaver.position

  // The nearer the goal, the harder she has to turn for it.
  urgency = (330.0 / way.length()).clamp(0.6, 1.4)
  wanted = (turn_between(weaver.heading, way.angle()) * urgency).clamp(-0.8, 0.8)
  @turn = ticks.eased(@turn, wanted, 0.2)
  Intent {
    turn: @turn,
    leaps: crossing.night.is_stormy_at(weaver.position + toward(weaver.heading) * leaping_margin),
  }
}

fn next_goal(crossing: Crossing) -> Vector {
  crossing.stars.in_sky().first() else crossing.night.herdsman
}
