// What's shown over the sky while she runs.
import icons { Icon }
import ./crossing { Crossing, threads_at_start }
import ./game
import ./magpie { Magpie }
import ./ticks

const hint_seconds = 4.0
const tired_stamina = 0.4
const warning_seconds = 10

pub view Gauges(crossing: Crossing) {
  seconds_left = crossing.ticks_until_dawn().ceil_div(ticks.per_second)

  <header class="gauges">
    <h2><small>"Night {game.night_number} "</small>{crossing.night.title}</h2>
    <dl>
      <div>
        <dt>"Stars"</dt>
        <dd id="stars">"{crossing.stars_gathered()} of {crossing.night.stars.size}"</dd>
      </div>
      <div class.low={crossing.threads == 0}>
        <dt>"Silk"</dt>
        <dd id="silk">"{crossing.threads} of {threads_at_start}"</dd>
      </div>
      <div class.low={seconds_left <= warning_seconds}>
        <dt>"Dawn in"</dt>
        <dd id="dawn">"{seconds_left} s"</dd>
      </div>
    </dl>
    <button class="round" aria-label="Pause" on.click={game.pause()}>
      <Icon name={icons.pause}/>
    </button>
  </header>
  <p class="advice" role="status">{advice(crossing)}</p>
  <Roll birds={crossing.flock.birds} stamina={crossing.flock.stamina()}/>
  <button class="leap for-touch" on.pointerdown={game.leap()}>"Leap"</button>
}

// A mark for each bird, whose height is its strength and whose color is its job.
view Roll(birds: [Magpie], stamina: F64) {
  <div class="roll">
    <div class="marks" aria-hidden="true">
      for id, bird in birds key id {
        <i class={job(bird)} style.height="{(15.0 + bird.stamina * 85.0).round()}%"></i>
      }
    </div>
    <p id="strength">"Flock's strength {(stamina * 100.0).round()}%"</p>
  </div>
}

fn job(bird: Magpie) -> Literal {
  if bird.ticks_dazed > 0 { "fooled" } else if bird.is_in_place() { "holding" } else { "racing" }
}

fn advice(crossing: Crossing) -> Text {
  is_back_from_fall = crossing.phase != :running or crossing.weaver.distance < 300.0
  match crossing.last_mishap {
    :storm if is_back_from_fall => "No bird will hold still there. Leap the gap, or go round."
    :sudden_turn if is_back_from_fall => "Too sudden! The birds guessed wrong."
    none if crossing.seconds_run() < hint_seconds => crossing.night.hint
    _ if crossing.flock.stamina() < tired_stamina => "The flock is sagging. Hold a steady line."
    else => ""
  }
}
