// What's shown over the sky while she runs.
import icons { Icon }
import ./crossing { Crossing, threads_at_start }
import ./game
import ./input/presses { Button, LeapButton, LetGoButton, ThumbButtons }
import ./magpie { Magpie }
import ./ticks

const hint_seconds = 4.0
const tired_strength = 0.4
const warning_seconds = 10

// style.css has the color of each.
table Mark | meaning: Str {
  holding  | "Gold: holding a step"
  racing   | "Blue: free, or racing to a step"
  fooled   | "Red: guessed wrong"
  bearing  | "Green: bearing a lantern"
}

pub view Gauges(crossing: Crossing) {
  seconds_left = crossing.ticks_until_dawn().ceil_div(ticks.per_second)
  has_lanterns = crossing.night.kind() == :lanterns

  <div class="overhead">
    <header class="gauges">
      <h2><small>"Night {game.night_number} "</small>{crossing.night.title}</h2>
      <dl>
        <div>
          <dt>"Stars"</dt>
          <dd id="stars">"{crossing.stars_held()} of {crossing.night.stars.size}"</dd>
        </div>
        <div class.low={crossing.threads == 0}>
          <dt>"Silk"</dt>
          <dd id="silk">"{crossing.threads} of {threads_at_start}"</dd>
        </div>
        <div class.low={seconds_left <= warning_seconds}>
          <dt>"Dawn in"</dt>
          <dd id="dawn">"{seconds_left} s"</dd>
        </div>
        if has_lanterns {
          <div>
            <dt>"For the bridge"</dt>
            <dd id="bridge">"{crossing.flock.birds_for_bridge()} birds"</dd>
          </div>
        }
      </dl>
      <Button class="round" aria-label="Pause" on.click={game.pause()}>
        <Icon name={icons.pause}/>
      </Button>
    </header>
    <p class="advice" role="status">{advice(crossing)}</p>
  </div>
  <Roll birds={crossing.flock.birds} strength={crossing.flock.strength()}/>
  <ThumbButtons>
    if has_lanterns {
      <LetGoButton is_idle={not crossing.can_let_go()} on.press={game.let_go_of_lantern()}/>
    }
    <LeapButton on.press={game.leap()}/>
  </ThumbButtons>
}

// A mark for each bird, whose height is its strength and whose color is its job.
view Roll(birds: [Magpie], strength: F64) {
  <div class="roll">
    <div class="marks" aria-hidden="true">
      for id, bird in birds key id {
        <i class={mark_of(bird).name} style.height="{(15.0 + bird.strength * 85.0).round()}%"></i>
      }
    </div>
    <p id="strength">"Flock's strength {(strength * 100.0).round()}%"</p>
  </div>
}

fn mark_of(bird: Magpie) -> Mark {
  if bird.is_bearer() { return :bearing }
  if bird.ticks_dazed > 0 { :fooled } else if bird.is_in_place() { :holding } else { :racing }
}

pub view Legend() {
  <ul class="legend" aria-label="What the marks mean">
    for mark in Mark.all {
      <li><i class={mark.name}></i>{mark.meaning}</li>
    }
  </ul>
}

fn advice(crossing: Crossing) -> Text {
  is_back_from_fall = crossing.phase != :running or crossing.weaver.distance < 300.0
  match crossing.last_mishap {
    :storm if is_back_from_fall => "No bird will hold still there. Leap the gap, or go round."
    :sudden_turn if is_back_from_fall => "Too sudden! The birds guessed wrong."
    :too_few_birds if is_back_from_fall => "Too few birds! Turn gently, or let a lantern go."
    none if crossing.seconds_run() < hint_seconds => crossing.night.hint
    _ if crossing.flock.strength() < tired_strength => "The flock is sagging. Hold a steady line."
    else => ""
  }
}
