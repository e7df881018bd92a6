// Keeps the bridge under the forecast. Each tick, birds that she has passed are set free, those
// ahead shuffle toward where she's now expected, spent ones trade with fresh bearers, and any step
// that has no bird is given one while there are any to give.
import ./flock { BirdId, Flock, bearers_stayed, bird_count, can_relieve, carrier_stayed }
import ./forecast { distance_ahead, next_number, stride }
import ./magpie { Foothold, Magpie }
import ./night { Night }
import ./ticks
import ./vector { Vector }
import ./weaver { Weaver }

// A bird holds on for this far behind her, before it races ahead again.
fn trailing_span(flock: Flock) -> F64 {
  stride * if flock.lanterns.is_empty() { 7.0 } else { 3.0 }
}

// A bird that's about to be stepped on is braced, and can hardly shuffle. A far one has time.
fn shuffling_speed(ahead: F64) -> F64 { 45.0 + ahead * 0.75 }

// A bird that's further than this from her expected step gives its foothold up.
fn patience(ahead: F64) -> F64 { 24.0 + ahead * 0.3 }

// Returns the birds that turned out to have been fooled.
pub fn tend(edit flock: Flock, weaver: Weaver, expected: [Foothold], night: Night) -> List<BirdId> {
  proved require is_nearest_first(expected)
  proved require is_just_ahead(expected, weaver)
  spec before = old flock.birds
  claim flock.carrier == old flock.carrier and carrier_stayed(old flock, flock)
  claim flock.lanterns.size == old flock.lanterns.size

  // Only a spent bird becomes a bearer, and only a fresh bearer stops being one.
  claim every id, bird in flock.birds {
    bird.lantern == before[id].lantern
      or (not before[id].is_bearer() and bird.strength < 0.1)
      or (can_relieve(before[id]) and not bird.is_bearer())
  }

  // While a bearer is fresh, the only spent birds that are left for the bridge are the one that
  // she's on, and those that already had a step ahead of her.
  claim if any bird in flock.birds { can_relieve(bird) } {
    every id, bird in flock.birds {
      if bird.strength < 0.1 and not bird.is_bearer() and flock.carrier != id {
        has_kept(before[id], bird, weaver, night)
          and bird.number() is some(number)
          and number >= next_number(weaver)
      }
    }
  }

  // The birds that she has passed come free, so with no lantern there's one for each expected step.
  claim every id, bird in flock.birds {
    flock.carrier == id or is_needed(bird, weaver, expected, flock.lanterns.size > 0)
  }

  claim if flock.lanterns.is_empty() and 0.0 <= weaver.distance <= 1e6 {
    every step in expected { flock.has_foothold(step.number) }
  }

  // A step waits only if no bird is free, and none has just been sent further ahead.
  claim has_bird_for_each(flock, expected)
  claim every id, bird in flock.birds {
    has_kept(before[id], bird, weaver, night) or skips_no_step(bird, flock, expected)
  }

  // A bird's foothold is either the one that it had, or a new one for which it was the right bird.
  claim every id, bird in flock.birds {
    bird.foothold is none or has_kept(before[id], bird, weaver, night) or is_sent(bird, expected)
  }

  claim every a, sent in flock.birds {
    every b, other in flock.birds {
      has_kept(before[a], sent, weaver, night)
        or has_kept(before[b], other, weaver, night)
        or other.is_bearer()
        or is_served_first(sent, other)
    }
  }

  var fooled = List<BirdId>()
  for id in 0..bird_count {
    invariant every later in id..bird_count { identical(flock.birds[later], before[later]) }
    invariant every done in 0..id {
      not before[done].is_bearer() or identical(flock.birds[done], before[done])
    }

    invariant every done in 0..id {
      flock.birds[done].foothold is none or has_kept(before[done], flock.birds[done], weaver, night)
    }

    if review(edit flock, id, weaver, expected, night) == :fooled { fooled.push(id) }
  }

  // This comes between the two, or a spent bird that has just come free would be sent ahead again.
  flock.relieve_spent(next_number(weaver))
  give_out(edit flock, expected)
  proof if flock.lanterns.is_empty() and 0.0 <= weaver.distance <= 1e6 {
    forty_are_enough(flock, weaver, expected)
  }

  fooled
}

// The nearest steps come first, so they get the quickest birds.
fn give_out(edit flock: Flock, expected: [Foothold]) {
  proved require is_nearest_first(expected)
  spec before = old flock.birds
  claim flock.carrier == old flock.carrier and bearers_stayed(old flock, flock)
  claim has_bird_for_each(flock, expected)
  claim every id, bird in flock.birds {
    identical(bird, before[id]) or skips_no_step(bird, flock, expected)
  }

  claim every id, bird in flock.birds {
    identical(bird, before[id]) or (before[id].is_free() and is_sent(bird, expected))
  }

  claim every a, sent in flock.birds {
    every b, other in flock.birds {
      if before[a].is_free() and before[b].is_free() { is_served_first(sent, other) }
    }
  }

  for done, foothold in expected {
    invariant has_bird_for_each(flock, expected[..done])
    invariant every id, bird in flock.birds {
      identical(bird, before[id]) or (before[id].is_free() and is_sent(bird, expected[..done]))
    }

    _ = flock.assign(foothold)
  }
}

// What became of a bird's foothold. One that's released was no longer needed, through no fault of
// the bird's.
type Verdict = had_none | kept | released | fooled

fn review(
  edit flock: Flock,
  id: BirdId,
  weaver: Weaver,
  expected: [Foothold],
  night: Night,
) -> Verdict {
  spec before = old flock.birds
  claim flock.carrier == old flock.carrier and carrier_stayed(old flock, flock)
  claim bearers_stayed(old flock, flock)
  claim flock.birds[id].foothold is none or has_kept(before[id], flock.birds[id], weaver, night)
  claim flock.carrier == id or is_needed(flock.birds[id], weaver, expected, flock.lanterns.size > 0)
  claim every other in 0..bird_count { other == id or identical(flock.birds[other], before[other]) }
  claim if before[id].is_bearer() { identical(flock.birds[id], before[id]) }
  claim (result == :kept) == (flock.birds[id].foothold is not none)

  if flock.carrier == id { return :kept }
  held = copy flock.birds[id].foothold else return :had_none
  ahead = distance_ahead(weaver, held.number)
  if ahead < 0.0 {
    if ahead >= -trailing_span(flock) and flock.birds[id].is_in_place() { return :kept }
    flock.release(id)
    return :released
  }

  wanted = expected.first_where(step => step.number == held.number) else {
    flock.release(id)
    return :released
  }

  error = wanted.place - held.place

  // It's written this way round so that an error that isn't a number counts as too far.
  if not (error.length() <= patience(ahead)) {
    flock.fool(id)
    return :fooled
  }

  shuffle = error.limited_to(shuffling_speed(ahead) * ticks.length)
  proof shuffle_is_slow(held.place, error, ahead)

  // The expected step is in clear sky, but the way there may not be. Then the bird waits.
  if not night.is_stormy_at(held.place + shuffle) { flock.drift(id, shuffle) }
  :kept
}

// The rest of this file is never built. It has the terms that the claims use, and their lemmas.

pub spec fn is_nearest_first(steps: [Foothold]) -> Bool {
  every later in 0..steps.size {
    every earlier in 0..later { steps[earlier].number < steps[later].number }
  }
}

pub spec fn is_just_ahead(steps: [Foothold], weaver: Weaver) -> Bool {
  every step in steps { 0 <= step.number - next_number(weaver) < 19 }
}

// If the bird has a foothold, it's an expected step, or else no more than seven strides behind her,
// or three while she has a lantern.
spec fn is_needed(bird: Magpie, weaver: Weaver, expected: [Foothold], has_lantern: Bool) -> Bool {
  if bird.foothold is some(held) {
    (if has_lantern { -96.0 } else { -224.0 }) <= distance_ahead(weaver, held.number) < 0.0
      or any step in expected { step.number == held.number }
  }
}

// A step goes without a bird only if all forty are busy.
spec fn has_bird_for_each(flock: Flock, expected: [Foothold]) -> Bool {
  (every step in expected { flock.has_foothold(step.number) })
    or every bird in flock.birds { not bird.is_free() }
}

// Every step that's nearer than this bird's has a bird too.
spec fn skips_no_step(bird: Magpie, flock: Flock, expected: [Foothold]) -> Bool {
  if bird.foothold is some(held) {
    every step in expected {
      step.number >= held.number or flock.has_foothold(step.number)
    }
  }
}

// The bird has just set off for one of the expected steps.
spec fn is_sent(bird: Magpie, expected: [Foothold]) -> Bool {
  any step in expected {
    identical(bird.foothold, some(step)) and bird.ticks_to_arrive == bird.ticks_to_reach(step.place)
  }
}

// If `other` was left free or sent further ahead, it wouldn't have got to `sent`'s foothold sooner.
spec fn is_served_first(sent: Magpie, other: Magpie) -> Bool {
  if sent.foothold is some(near) {
    if other.foothold is some(far) and far.number <= near.number {
      true
    } else {
      sent.ticks_to_arrive <= other.ticks_to_reach(near.place)
    }
  }
}

// The bird still has its foothold. If she has yet to stand there, that may have drifted a little,
// but not into a storm.
spec fn has_kept(before: Magpie, after: Magpie, weaver: Weaver, night: Night) -> Bool {
  was = before.foothold else return false
  now = after.foothold else return false
  now.number == was.number
    and after.ticks_to_arrive == before.ticks_to_arrive
    and after.has_carried == before.has_carried
    and (identical(now.place, was.place)
      or (not before.has_carried
        and is_slow_drift(was.place, now.place, distance_ahead(weaver, was.number))
        and not night.is_stormy_at(now.place)))
}

// In one tick, a foothold that's ahead of her moves by 0.75 units and an eightieth of how far ahead
// it is, or less. The limits of a million only keep rounding small, since no night is that wide.
spec fn is_slow_drift(from: Vector, to: Vector, ahead: F64) -> Bool {
  ahead >= 0.0
    and if ahead <= 1e6 and from.x.abs() <= 1e6 and from.y.abs() <= 1e6 {
      from.distance_to(to) <= 0.751 + ahead / 80.0
    }
}

proof fn shuffle_is_slow(from: Vector, error: Vector, ahead: F64) {
  require ahead >= 0.0, error.length() <= patience(ahead)
  claim is_slow_drift(from, from + error.limited_to(shuffling_speed(ahead) * ticks.length), ahead)
}

// Nineteen birds ahead of her, nine behind and one underfoot leave some to spare.
proof fn forty_are_enough(flock: Flock, weaver: Weaver, expected: [Foothold]) {
  require 0.0 <= weaver.distance <= 1e6, is_just_ahead(expected, weaver), flock.lanterns.is_empty()
  require every id, bird in flock.birds {
    flock.carrier == id or is_needed(bird, weaver, expected, false)
  }

  claim any bird in flock.birds { bird.is_free() }

  if every bird in flock.birds { not bird.is_free() } {
    prove every id in 0..40 { -9 <= slot(flock, weaver, id) < 20 } by {
      if flock.birds[id].foothold is some(held) { is_just_behind(weaver, held.number) }
    }

    pigeonhole_in_range(range_list(0, 40), id => slot(flock, weaver, id), -9, 20)
  }
}

// A different small number for each bird that has a foothold.
spec fn slot(flock: Flock, weaver: Weaver, id: Int) -> Int {
  if not (0 <= id < 40) or flock.carrier == id { return 19 }
  (flock.birds[id].number() else 0) - next_number(weaver)
}

proof fn is_just_behind(weaver: Weaver, number: Int) {
  require 0.0 <= weaver.distance <= 1e6
  claim if -224.0 <= distance_ahead(weaver, number) < 0.0 {
    -9 <= number - next_number(weaver) <= 0
  }
}
