// Runs a crossing with no player, behind the title. It has only the controls that a player has.
import ./crossing { Crossing, Intent }
import ./ticks
import ./vector { Vector, toward, turn_between }

const leaping_margin = 34.0

pub type Pilot { turn: F64 = 0.0 }

pub fn Pilot.new() -> Pilot { Pilot {} }

pub fn Pilot.decide(edit self, game: Crossing) -> Intent {
  weaver = game.weaver
  way = next_goal(game) - weaver.position

  // The nearer the goal, the harder she has to turn for it.
  urgency = (330.0 / way.length()).clamp(0.6, 1.4)
  wanted = (turn_between(weaver.heading, way.angle()) * urgency).clamp(-0.8, 0.8)
  @turn = ticks.eased(@turn, wanted, 0.2)
  Intent {
    turn: @turn,
    leaps: game.night.is_stormy_at(weaver.position + toward(weaver.heading) * leaping_margin),
  }
}

fn next_goal(game: Crossing) -> Vector { game.stars.in_sky().first() else game.night.herdsman }
