// The pause, and the card that ends a night.
import widgets/dialog
import ./constellation { Constellation }
import ./crossing { Crossing, Ending }
import ./game
import ./gauges { Legend }
import ./input/keys
import ./input/presses { Button }
import ./keepsake
import ./night { Kind }
import ./nights
import ./sound { SoundButton }

pub view HowToPlay() {
  <p class="how for-mouse">
    "Steer with the mouse or the arrow keys. Click or press Space to leap."
  </p>
  <p class="how for-touch">"Hold a finger where she should run. Tap Leap to leap."</p>
}

pub view AboutLanterns() {
  <p class="how">
    "With lanterns, each star takes birds from the bridge to carry it. "
    "Press X or Let go to give up the newest."
  </p>
}

pub view Pause() {
  <dialog.Dialog
    class="panel"
    aria-label="Paused"
    on.close={game.resume()}
    on.keydown={keys.press_in_pause(event)}
  >
    <h2>"The sky holds its breath"</h2>
    <p>
      "The birds behind her race to where they think she'll step. Steady curves help them, sudden "
      "turns fool them, and tired birds sag and slow her down."
    </p>
    <Legend/>
    <HowToPlay/>
    if game.scene.crossing.night.kind() == :lanterns {
      <AboutLanterns/>
      <p class="how">"Birds take turns: a spent one trades jobs with a fresh bearer."</p>
    }
    <footer>
      <Button class="primary" autofocus on.click={game.resume()}>"Run on"</Button>
      <Button on.click={game.start(game.night_number)}>"Start over"</Button>
      <Button on.click={game.show_title()}>"All nights"</Button>
    </footer>
    <SoundButton/>
  </dialog.Dialog>
}

pub view Outcome(ending: Ending) {
  match ending {
    :met => if game.scene.constellation is some(figure) {
      <Meeting figure={figure} crossing={game.scene.crossing}/>
    }
    :dawn => <Parting title="Dawn came first">
      "The bridge only holds by night. Next time, follow the green arrow to the herdsman."
    </Parting>
    :out_of_thread => <Parting title="Her silk ran out">
      "Ease into each turn, and leap where the bridge has a gap."
    </Parting>
  }
}

table tidings(kind: Kind, is_new_best: Bool) -> Str {
  :plain    | true  => "A new constellation for your atlas"
  :plain    | false => "They meet, under a new constellation"
  :lanterns | true  => "A lantern crossing for your atlas"
  :lanterns | false => "They meet, after a lantern crossing"
}

view Meeting(figure: Constellation, crossing: Crossing) {
  next = nights.Number.of(game.night_number + 1)

  <section class="panel meeting">
    <p class="how">{tidings(crossing.night.kind(), game.is_new_best)}</p>
    <h2>{figure.name}</h2>
    <dl>
      <div><dt>"Footholds lit"</dt><dd>"{figure.stars.size}"</dd></div>
      <div>
        <dt>
          if crossing.night.kind() == :plain { "Stars gathered" } else { "Stars kept" }
        </dt>
        <dd>"{crossing.stars_held()} of {crossing.night.stars.size}"</dd>
      </div>
      <div><dt>"Wrong guesses"</dt><dd>"{crossing.birds_fooled}"</dd></div>
      <div><dt>"Time"</dt><dd>"{crossing.seconds_run().to_fixed(1)} s"</dd></div>
    </dl>
    <footer>
      if next is some(number) {
        <Button class="primary" autofocus on.click={game.start(number)}>"Next night"</Button>
      }
      <Button on.click={await keepsake.save(game.scene)}>"Save picture"</Button>
      <Button on.click={game.start(game.night_number)}>"Run again"</Button>
      <Button autofocus={next is none} on.click={game.show_title()}>"All nights"</Button>
    </footer>
  </section>
}

view Parting(title: Str, children: view()) {
  <section class="panel parting">
    <h2>{title}</h2>
    <p>children()</p>
    <footer>
      <Button class="primary" autofocus on.click={game.start(game.night_number)}>
        "Try again"
      </Button>
      <Button on.click={game.show_title()}>"All nights"</Button>
    </footer>
  </section>
}
