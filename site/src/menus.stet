// The title, the pause, and the card that ends a night.
import widgets/dialog
import ./crossing { Ending }
import ./game

pub view Title() {
  <section class="title">
    <h1><small>"A Bridge of "</small>"Forty Magpies"</h1>
    <p>
      "One night a year, magpies bridge the river of stars, so that the weaver can meet the "
      "herdsman. This year only forty came."
    </p>
    <button class="primary" autofocus on.click={game.start(1)}>"Step onto the sky"</button>
    <HowToPlay/>
  </section>
}

view HowToPlay() {
  <p class="how for-mouse">
    "Steer with the mouse or the arrow keys. Click or press Space to leap."
  </p>
  <p class="how for-touch">"Hold a finger where she should run. Tap Leap to leap."</p>
}

pub view Pause() {
  <dialog.Dialog class="panel" aria-label="Paused" on.close={game.resume()}>
    <h2>"The sky holds its breath"</h2>
    <p>
      "The birds behind her race to where they think she'll step. Steady curves help them, sudden "
      "turns fool them, and tired birds sag and slow her down."
    </p>
    <HowToPlay/>
    <footer>
      <button class="primary" autofocus on.click={game.resume()}>"Run on"</button>
      <button on.click={game.start(game.night_number)}>"Start over"</button>
      <button on.click={game.show_title()}>"All nights"</button>
    </footer>
  </dialog.Dialog>
}

pub view Outcome(ending: Ending) {
  <section class="panel outcome">
    match ending {
      :met => <h2>"Together at last"</h2>
      :dawn => {
        <h2>"Dawn came first"</h2>
        <p>"The magpies have gone home. The green arrow always points to the herdsman."</p>
      }
      :out_of_thread => {
        <h2>"Her silk ran out"</h2>
        <p>"Ease into each turn, and leap where the bridge has a gap."</p>
      }
    }
    <footer>
      <button class="primary" autofocus on.click={game.start(game.night_number)}>
        "Try again"
      </button>
      <button on.click={game.show_title()}>"All nights"</button>
    </footer>
  </section>
}
