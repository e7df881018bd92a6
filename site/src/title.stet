// The first screen, with a tile for each night.
import ./atlas { Entry, Stroke }
import ./game
import ./input/presses { Button }
import ./menus { AboutLanterns, HowToPlay }
import ./night { Kind }
import ./nights
import ./ticks

pub view Title() {
  next = game.chosen_atlas.next_night()

  <section class="title">
    <div class="words">
      <h1><small>"A Bridge of "</small>"Forty Magpies"</h1>
      <p>
        "Each year, magpies bridge the river of stars so that the weaver can meet the herdsman. "
        "This year only forty came. Run, and they'll race ahead to where they think you'll step."
      </p>
      <div class="choices">
        <Button class="primary" autofocus on.click={game.start(next)}>
          if next == 1 { "Step onto the sky" } else { "Go on to night {next}" }
        </Button>
        <div class="kinds" role="group" aria-label="Kind of crossing">
          <KindButton kind={:plain} label="Plain"/>
          <KindButton kind={:lanterns} label="Lanterns"/>
        </div>
      </div>
      <HowToPlay/>
      <AboutLanterns/>
    </div>
    <div class="room"></div>
    <nav aria-label="The seven nights">
      for number in 1..=nights.count {
        <NightTile number={number} best={game.chosen_atlas.best(number)}/>
      }
    </nav>
  </section>
}

view KindButton(kind: Kind, label: Str) {
  <Button aria-pressed={game.chosen_kind == kind} on.click={game.choose(kind)}>{label}</Button>
}

view NightTile(number: nights.Number, best: Entry?) {
  night = nights.numbered(number)

  <Button class="night" id="night-{number}" on.click={game.start(number)}>
    <svg viewBox="0 0 {atlas.sketch_width} {atlas.sketch_height}" aria-hidden="true">
      if best is some(entry) {
        <Sketch strokes={entry.sketch}/>
      } else {
        <text x="50" y="44">"{number}"</text>
      }
    </svg>
    <span>{night.title}</span>
    if best is some(entry) {
      <small class="name">{entry.name}</small>
      <small>
        "{entry.stars} of {night.stars.size} stars, {ticks.in_seconds(entry.ticks).to_fixed(1)} s"
      </small>
    } else {
      <small>"Not yet crossed"</small>
    }
  </Button>
}

view Sketch(strokes: [Stroke]) {
  for i, stroke in strokes key i {
    <line x1={stroke.x1} y1={stroke.y1} x2={stroke.x2} y2={stroke.y2}/>
    <circle cx={stroke.x1} cy={stroke.y1} r="1.5"/>
    <circle cx={stroke.x2} cy={stroke.y2} r="1.5"/>
  }
}
