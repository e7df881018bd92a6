// Keeps the bridge under the forecast. Each tick, birds that she has passed are set free, those
// ahead shuffle toward where she's now expected, and any step that has no bird is given one.
import ./flock { BirdId, Flock, carrier_stayed }
import ./forecast { distance_ahead, stride }
import ./magpie { Foothold }
import ./night { Night }
import ./ticks
import ./weaver { Weaver }

// A bird holds on for this far behind her, before it races ahead again.
const trailing_span = 7.0 * stride

// A bird that's about to be stepped on is braced, and can hardly shuffle. A far one has time.
fn shuffling_speed(ahead: F64) -> F64 { 45.0 + ahead * 0.75 }

// A bird that's further than this from her expected step gives its foothold up.
fn patience(ahead: F64) -> F64 { 24.0 + ahead * 0.3 }

// Returns the birds that turned out to have been fooled.
pub fn tend(edit birds: Flock, weaver: Weaver, expected: [Foothold], night: Night) -> List<BirdId> {
  claim birds.carrier == old birds.carrier and carrier_stayed(old birds, birds)

  var fooled = List<BirdId>()
  for id in 0..flock.size {
    if review(edit birds, id, weaver, expected, night) == :fooled { fooled.push(id) }
  }

  // The nearest steps come first, so they get the quickest birds.
  for foothold in expected { _ = birds.assign(foothold) }

  fooled
}

type Verdict = right | fooled

fn review(
  edit birds: Flock,
  id: BirdId,
  weaver: Weaver,
  expected: [Foothold],
  night: Night,
) -> Verdict {
  if birds.carrier == id { return :right }
  held = copy birds.birds[id].foothold else return :right
  ahead = distance_ahead(weaver, held.number)
  if ahead < 0.0 {
    if ahead < -trailing_span or not birds.birds[id].is_in_place() { birds.release(id) }
    return :right
  }

  wanted = expected.first_where(step => step.number == held.number) else {
    birds.release(id)
    return :right
  }

  error = wanted.place - held.place
  if error.length() > patience(ahead) {
    birds.fool(id)
    return :fooled
  }

  // The expected step is in clear sky, but the way there may not be. Then the bird waits.
  shuffle = error.limited_to(shuffling_speed(ahead) * ticks.length)
  if not night.is_stormy_at(held.place + shuffle) { birds.drift(id, shuffle) }
  :right
}
