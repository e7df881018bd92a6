// One try at crossing the sky, from her bank to his.
import ./bridge
import ./flock {
  BirdId, Flock, bearers_stayed, bird_count, can_bear, carrier_stayed, has_flown, is_at_foothold,
  none_moved,
}
import ./forecast { Forecast, distance_ahead, next_number, stride }
import ./lantern
import ./magpie { Foothold, Magpie }
import ./night { Night }
import ./stars { Stars }
import ./ticks
import ./vector { Vector, toward }
import ./weaver { Leap, Weaver }

pub const threads_at_start = 3
pub const falling_ticks = 90

const reach = 27.0
const meeting_distance = 75.0

// She can tread air for this long, and may still leap. It's enough to skip one missing bird.
const most_ticks_on_air = 13

const landing_cost = 0.45
const star_refreshment = 0.07

// She sets off once this many steps are ready for her.
const steps_to_start = 9

// After a fall, she has at least this far to run before any storm.
const runway_strides = 12

// Before her first step she waits at least this long, which gives the player time to look round.
const opening_ticks = 120

// When the night ends, she needs this long to step onto his bank, or to rise with the dawn.
const parting_ticks = 45

// While there's a bridge to build, free birds wait this far ahead of her, near its next steps.
const waiting_lead = 400.0

// Why there was no bird under her.
pub type Mishap = sudden_turn | storm | too_few_birds

pub type Ending = met | out_of_thread | dawn
pub type Phase = waiting | running | falling(ticks: Int) | over(Ending)

// What the player asks of her in one tick.
pub data Intent { turn: F64 = 0.0, leaps: Bool = false }

pub type Arrival = stride | leap | thread

// A foothold that she has stood on.
pub data Step { place: Vector, heading: F64, arrival: Arrival }

pub type Event =
  | stepped(Vector)
  | leapt
  | landed(Vector)
  | fooled(BirdId)
  | gathered(Vector)
  | fell
  | ended(Ending)

pub type Crossing {
  pub readonly night: Night,
  pub readonly flock: Flock,
  pub readonly weaver: Weaver,
  pub readonly forecast: Forecast = Forecast {},
  pub readonly phase: Phase = :waiting,
  pub readonly steps: List<Step> = [],
  pub readonly stars: Stars,
  pub readonly threads: Int = threads_at_start,
  pub readonly last_mishap: Mishap? = none,
  pub readonly birds_fooled: Int = 0,
  pub readonly ticks_on_air: Int = 0,
  // The night's clock starts with her first step.
  pub readonly ticks_run: Int = 0,
  age: Int = 0,
  ticks_since_end: Int = 0,
  next_arrival: Arrival = :stride,
  // The sag of the last bird that she stood on, as it was when she left it.
  last_sag: F64 = 0.0,
}
  // No bird holds still in a storm, or is on its way to a foothold in one.
  claim every bird in @flock.birds {
    is_at_foothold(bird) and if bird.foothold is some(held) { not @night.is_stormy_at(held.place) }
  }
  // The footholds that she's on or has been on are recorded, and no record is ever lost.
  claim every id, bird in @flock.birds {
    if @flock.carrier == id or bird.has_carried { has_step_at(@steps, bird) }
  }
  claim every method { begins_with(@steps, old @steps) }
  // In a lantern crossing, each star that's out of the sky is a lantern with the night's number of
  // bearers. A plain one has no lanterns.
  claim identical(@stars.places, @night.stars)
  claim match @night.birds_to_a_lantern {
    some(bearers) =>
      @flock.lanterns.size == @stars.held.size and @flock.birds_to_a_lantern == bearers
    none => @flock.lanterns.is_empty()
  }
  // A star that she gave back is never kept from her once she has been out of its reach.
  claim @stars.waits_only_near(@weaver.position)
  claim 0 <= @threads <= 3
  claim if @phase is :over(_) { @ticks_since_end >= 0 } else { @ticks_since_end == 0 }
  // In a leap, she's on no bird.
  claim @weaver.leap is none or (@flock.carrier is none and @phase != :waiting)
  // Every leap has the length and the pace that her last bird allows.
  claim if @weaver.leap is some(leap) { is_set_by(leap, @last_sag) }
  claim every method except [tick, run] { identical(@last_sag, old @last_sag) }

pub fn Crossing.new(night: Night) -> Crossing {
  Crossing {
    night,
    flock: Flock(
      night.start + toward(night.heading) * 250.0,
      birds_to_a_lantern: night.birds_to_a_lantern else 0,
    ),
    weaver: Weaver { position: night.start, heading: night.heading },
    stars: Stars(night.stars),
  }
}

pub fn Crossing.is_over(self) -> Bool { @phase is :over(_) }
pub fn Crossing.seconds_run(self) -> F64 { ticks.in_seconds(@ticks_run) }
pub fn Crossing.stars_held(self) -> Int { @stars.held.size }

pub fn Crossing.leaps(self) -> Int { @steps.count(step => step.arrival == :leap) }

pub fn Crossing.ticks_until_dawn(self) -> Int {
  @night.seconds_until_dawn * ticks.per_second - @ticks_run
}

// How far the bird under her has sunk.
pub fn Crossing.sag(self) -> F64 {
  id = @flock.carrier else return 0.0
  @flock.birds[id].sag_underfoot()
}

// She has to find a bird between one leap and the next.
pub fn Crossing.can_leap(self) -> Bool { @phase == :running and @next_arrival != :leap }

// The forecast's steps, less those in a storm or under a leap.
pub fn Crossing.expected_steps(self) -> List<Foothold> {
  claim bridge.is_nearest_first(result) and bridge.is_just_ahead(result, @weaver)
  claim every step in result { not @night.is_stormy_at(step.place) }
  claim every step in @forecast.steps(@weaver) {
    @night.is_stormy_at(step.place)
      or is_leapt_over(@weaver, step.number)
      or any kept in result { identical(kept, step) }
  }

  @forecast.steps(@weaver).filter(step => {
    not @night.is_stormy_at(step.place) and not is_leapt_over(@weaver, step.number)
  })
}

// The expected steps that there are no birds left for.
pub fn Crossing.waiting_steps(self) -> List<Foothold> {
  if @flock.birds.any(bird => bird.is_free()) { return [] }
  @expected_steps().filter(step => not @flock.has_foothold(step.number))
}

fn is_leapt_over(weaver: Weaver, number: Int) -> Bool {
  leap = weaver.leap else return false
  leap.from + stride < F64(number) * stride < leap.to - stride
}

pub fn Crossing.can_let_go(self) -> Bool { @phase == :running and not @flock.lanterns.is_empty() }

// Gives up her newest lantern, if she has one and is running or leaping.
pub fn Crossing.let_go_of_lantern(edit self) {
  claim none_moved(old @flock, @flock) and @flock.carrier == old @flock.carrier
  claim if old @phase == :running and @night.kind() == :lanterns and old @stars.held.size > 0 {
    @stars.held == (old @stars.held)[..old @stars.held.size - 1]
  } else {
    identical(self, old self)
  }

  if not @can_let_go() { return }
  @stars.give_back(@weaver.position)
  @flock.drop_lantern()
}

// One tick, in which the birds move first, and then she does. Returns what happened. The functions
// that follow are its parts, in the order that they run.
pub fn Crossing.tick(edit self, intent: Intent) -> List<Event> {
  // No bird leaves while she is standing on it. Once she's off it, a lantern may take it at once.
  claim carrier_stayed(old @flock, @flock) or was_left_and_taken(old @flock, self)

  // Nor does any for 45 ticks after the night ends, wherever she stood then.
  claim @ticks_since_end == if old @is_over() { old @ticks_since_end + 1 } else { 0 }
  claim if 1 <= @ticks_since_end <= 45 { bridge_stayed(old @flock, @flock) }

  // Footholds come from tending the bridge and from nowhere else, so its rules hold of every tick.
  claim if old @phase is :waiting | :running {
    every id, bird in @flock.birds {
      has_flown(old @tended_flock().birds[id], bird) or was_taken(old @flock, self, id)
    }
  } else if 1 <= @ticks_since_end <= 45 {
    every id, bird in @flock.birds { has_flown(old @flock.birds[id], bird) }
  } else {
    every id, bird in @flock.birds { bird.foothold is none or old @flock.carrier == id }
  }

  // A plain crossing never runs short of birds.
  claim if @night.kind() == :plain
      and old @phase is :waiting | :running
      and 0.0 <= old @weaver.distance <= 1e6 {
    every step in old @expected_steps() { @flock.has_foothold(step.number) }
  }

  // Unless she's leaping, she stands on a bird whenever one is in place within her reach.
  claim if @phase == :running { (@flock.carrier is not none) == has_footing(self) }

  // Her footing is recorded, even on the tick that ends the night.
  claim if old @phase == :running and has_footing(self) { is_recorded(self) }

  // Nothing else is, and no foothold twice: a new step is on a bird that hadn't yet carried her.
  claim @steps.size == old @steps.size or has_one_new_step(old self, self)
  claim if old @flock.carrier is some(id) {
    @flock.birds[id].has_carried or was_taken(old @flock, self, id)
  }

  // Off the birds, whether she treads air or leaps, she keeps the sag of the last one.
  claim if old @flock.carrier is none { identical(@last_sag, old @last_sag) }

  // The lovers meet exactly when she runs or leaps to within 75 units of him.
  claim if not old @is_over() {
    (@phase == :over(:met)) == (old @phase == :running and has_reached_him(self))
  }

  // An ending is final, and the lovers' meeting is reported once.
  claim if old @is_over() { @phase == old @phase and @steps.size == old @steps.size }
  claim has_met(result) == (@phase == :over(:met) and not old @is_over())

  var events = List<Event>()
  @age += 1
  if @is_over() { @ticks_since_end += 1 }
  @move_birds(edit events)
  if @is_over() { return events }

  match copy @phase {
    :waiting => @wait_for_bridge(edit events)
    :running => @run(intent, edit events)
    :falling(elapsed) => @fall(elapsed + 1, edit events)
    :over(_) => {}
  }

  if not @steps.is_empty() { @ticks_run += 1 }
  if not @is_over() and @ticks_until_dawn() <= 0 { @end(:dawn, edit events) }
  events
}

fn Crossing.move_birds(edit self, edit events: List<Event>) {
  claim @flock.carrier == old @flock.carrier and carrier_stayed(old @flock, @flock)
  claim @flock.lanterns.size == old @flock.lanterns.size
  claim if @phase is :waiting | :running {
    bearers_stayed(old @tended_flock(), @flock)
  } else {
    bearers_stayed(old @flock, @flock)
  }

  claim if @flock.carrier is some(id) { @flock.birds[id].has_carried }
  claim has_met(events) == has_met(old events)
  claim if @phase is :waiting | :running {
    every id, bird in @flock.birds { has_flown(old @tended_flock().birds[id], bird) }
  } else if @is_over() and @ticks_since_end <= 45 {
    bridge_stayed(old @flock, @flock)
      and every id, bird in @flock.birds { has_flown(old @flock.birds[id], bird) }
  } else {
    every id, bird in @flock.birds { bird.foothold is none or @flock.carrier == id }
  }

  claim if @night.kind() == :plain
      and @phase is :waiting | :running
      and 0.0 <= @weaver.distance <= 1e6 {
    every step in old @expected_steps() { @flock.has_foothold(step.number) }
  }

  // These come first, since the crossing's claims don't hold between a foothold's drift and its
  // bird's flight, so no other method can be called there.
  lantern_spots = List.filled_by(@flock.lanterns.size, number => @lantern_spot(number))
  waiting_spot = @spot_for_free_birds()

  match @phase {
    :waiting | :running => {
      for id in bridge.tend(edit @flock, @weaver, @expected_steps(), @night) {
        events.push(:fooled(id))
        @birds_fooled += 1
      }
    }
    // The bridge holds as it is until she has had time to step clear.
    :over(_) if @ticks_since_end <= parting_ticks => {}
    :over(_) | :falling(_) => scatter_bridge(edit @flock)
  }

  @flock.lead_lanterns(lantern_spots)
  @flock.fly(waiting_spot, ticks.in_seconds(@age))
}

fn Crossing.lantern_spot(self, number: Int) -> Vector {
  if @phase == :over(:met) {
    lantern.spot_round(@night.herdsman, number, @flock.lanterns.size, ticks.in_seconds(@age))
  } else {
    lantern.spot_beside(@weaver, number, @flock.birds_to_a_lantern)
  }
}

fn Crossing.spot_for_free_birds(self) -> Vector {
  match @phase {
    :waiting | :running => @weaver.position + toward(@weaver.heading) * waiting_lead
    :falling(_) | :over(_) => @weaver.position
  }
}

fn scatter_bridge(edit flock: Flock) {
  for id in 0..bird_count {
    invariant every done in 0..id { flock.birds[done].foothold is none or flock.carrier == done }

    flock.release(id)
  }
}

fn Crossing.wait_for_bridge(edit self, edit events: List<Event>) {
  proved require @phase == :waiting

  is_ready = @expected_steps().all(step => {
    distance_ahead(@weaver, step.number) >= F64(steps_to_start) * stride
      or @flock.birds.any(bird => bird.number() == step.number and bird.is_in_place())
  })

  if is_ready and @age >= opening_ticks {
    @phase = :running
    @find_footing(edit events)
  }
}

// She may leap, and then moves and takes what she finds there. That can end in a meeting or a fall.
fn Crossing.run(edit self, intent: Intent, edit events: List<Event>) {
  proved require @phase == :running
  claim none_moved_but_taken(old @flock, self)
  claim if @phase == :running { (@flock.carrier is not none) == has_footing(self) }
  claim if has_footing(self) { is_recorded(self) }
  claim (@phase == :over(:met)) == has_reached_him(self)
  claim has_met(events) == (has_met(old events) or @phase == :over(:met))
  claim @steps.size == old @steps.size or has_one_new_step(old self, self)
  claim identical(@last_sag, if old @flock.carrier is none { old @last_sag } else { old @sag() })

  if @flock.carrier is not none { @last_sag = @sag() }
  if intent.leaps and @can_leap() { @begin_leap(edit events) }
  @move_weaver(intent.turn)
  if @weaver.leap is none { @find_footing(edit events) }
  @gather_stars(edit events)

  // A lantern may just have taken birds, but not hers, so her footing and its record still stand.
  // Stating that here saves the prover a slow search in the branches that follow.
  prove if @flock.carrier is some(id) { can_bear(@flock.birds[id], @weaver.position, 27.0) }
  prove if has_footing(self) { is_recorded(self) }

  if @weaver.position.distance_to(@night.herdsman) <= meeting_distance {
    @end(:met, edit events)
  } else if @ticks_on_air > most_ticks_on_air {
    @begin_fall(edit events)
  }
}

fn Crossing.begin_leap(edit self, edit events: List<Event>) {
  proved require @phase == :running

  @weaver.spring(@last_sag)
  @flock.step_off()
  @ticks_on_air = 0
  @next_arrival = :leap
  events.push(:leapt)
}

fn Crossing.move_weaver(edit self, turn: F64) {
  @weaver.run(turn, @sag())
  @stars.notice(@weaver.position)
  @forecast.watch(@weaver)
}

fn Crossing.find_footing(edit self, edit events: List<Event>) {
  proved require @weaver.leap is none
  claim none_moved(old @flock, @flock) and bearers_stayed(old @flock, @flock)
  claim (@flock.carrier is not none) == has_footing(self)
  claim if @flock.carrier is some(id) { can_bear(@flock.birds[id], @weaver.position, 27.0) }
  claim @steps.size == old @steps.size
    or (@steps.size == old @steps.size + 1
      and @flock.carrier is some(id)
      and ends_on(@steps, @flock.birds[id])
      and not @flock.birds[id].has_carried)

  last_carrier = copy @flock.carrier
  @flock.step_near(@weaver.position, reach)
  id = copy @flock.carrier else {
    @ticks_on_air += 1
    return
  }

  @ticks_on_air = 0
  if last_carrier == id { return }

  place = copy @flock.birds[id].position
  if not @flock.birds[id].has_carried {
    @steps.push(Step { place, heading: @weaver.heading, arrival: @next_arrival })
  }

  if @next_arrival == :leap {
    @flock.tire(id, landing_cost)
    events.push(:landed(place))
  } else {
    events.push(:stepped(place))
  }

  @next_arrival = :stride
}

fn Crossing.gather_stars(edit self, edit events: List<Event>) {
  claim none_moved_but_taken(old @flock, self) and @flock.carrier == old @flock.carrier
  claim if has_footing(self) { has_footing(old self) }
  claim has_met(events) == has_met(old events)

  found = @stars.gather(@weaver.position) else return
  events.push(:gathered(found.place))
  if @night.kind() == :lanterns { @flock.light_lantern(found.place, next_number(@weaver)) }
  if found.is_first_time {
    for id in 0..bird_count { @flock.tire(id, -star_refreshment) }
  }
}

fn Crossing.begin_fall(edit self, edit events: List<Event>) {
  proved require @phase == :running

  // This comes first, since no step waits once the lantern's bearers are free.
  @last_mishap = @cause_of_fall()
  @let_go_of_lantern()
  @phase = :falling(0)
  events.push(:fell)
}

fn Crossing.cause_of_fall(self) -> Mishap {
  if is_near_storm(@night, @weaver) { return :storm }
  if @waiting_steps().is_empty() { :sudden_turn } else { :too_few_birds }
}

fn is_near_storm(night: Night, weaver: Weaver) -> Bool {
  [0.0, stride, 2.0 * stride].any(back => {
    night.is_stormy_at(weaver.position - toward(weaver.heading) * back)
  })
}

// At the bottom of her fall, a thread draws her back to an earlier step, if she has one left.
fn Crossing.fall(edit self, elapsed: Int, edit events: List<Event>) {
  proved require @phase is :falling(_)

  if elapsed < falling_ticks {
    @phase = :falling(elapsed)
  } else if @threads == 0 {
    @end(:out_of_thread, edit events)
  } else {
    step = @safe_step()
    @threads -= 1
    @weaver = Weaver { position: step.place, heading: step.heading }
    @stars.notice(@weaver.position)
    @forecast = Forecast {}
    @ticks_on_air = 0
    @next_arrival = :thread
    @phase = :waiting
  }
}

// The latest step that has clear sky ahead of it, so that she isn't put back to fall at once.
pub fn Crossing.safe_step(self) -> Step {
  @steps.last_where(step => has_clear_run(@night, step))
    else Step { place: @night.start, heading: @night.heading, arrival: :thread }
}

fn has_clear_run(night: Night, step: Step) -> Bool {
  for count in 0..=runway_strides {
    if night.is_stormy_at(step.place + toward(step.heading) * (F64(count) * stride)) {
      return false
    }
  }

  true
}

fn Crossing.end(edit self, ending: Ending, edit events: List<Event>) {
  @phase = :over(ending)
  @flock.step_off()
  events.push(:ended(ending))
}

// The rest of this file never runs. It has the terms that the claims use.

spec fn is_set_by(leap: Leap, sag: F64) -> Bool {
  identical(leap.to, leap.from + 250.0 - sag * 1.8) and identical(leap.pace, 190.0 - sag * 2.4)
}

spec fn has_step_at(steps: [Step], bird: Magpie) -> Bool {
  any step in steps { identical(step.place, bird.position) }
}

spec fn ends_on(steps: [Step], bird: Magpie) -> Bool {
  steps.size > 0 and identical(steps[steps.size - 1].place, bird.position)
}

spec fn begins_with(steps: [Step], earlier: [Step]) -> Bool {
  steps.size >= earlier.size and every i, step in earlier { identical(steps[i], step) }
}

// The bird went to bear the lantern that she gathered in this tick. If she began to fall in the
// same tick, it's free again.
spec fn was_taken(before: Flock, crossing: Crossing, id: Int) -> Bool {
  0 <= id < 40
    and crossing.night.kind() == :lanterns
    and crossing.flock.carrier != id
    and crossing.flock.birds[id].foothold is none
    and (crossing.flock.birds[id].lantern == before.lanterns.size or crossing.ticks_on_air > 13)
}

spec fn was_left_and_taken(before: Flock, crossing: Crossing) -> Bool {
  id = before.carrier else return false
  was_taken(before, crossing, id)
    and identical(crossing.flock.birds[id].position, before.birds[id].position)
}

// No bird has moved, and each that wasn't taken has the same foothold and the same time to go.
spec fn none_moved_but_taken(before: Flock, crossing: Crossing) -> Bool {
  every id, bird in crossing.flock.birds {
    identical(bird.position, before.birds[id].position)
      and (is_as_it_was(before.birds[id], bird) or was_taken(before, crossing, id))
  }
}

spec fn is_as_it_was(before: Magpie, after: Magpie) -> Bool {
  identical(after.foothold, before.foothold)
    and after.ticks_to_arrive == before.ticks_to_arrive
    and after.has_carried == before.has_carried
}

spec fn bridge_stayed(before: Flock, after: Flock) -> Bool {
  every id, bird in before.birds {
    if bird.is_in_place() {
      after.birds[id].is_in_place() and identical(after.birds[id].position, bird.position)
    }
  }
}

spec fn has_footing(crossing: Crossing) -> Bool {
  crossing.weaver.leap is none
    and any bird in crossing.flock.birds { can_bear(bird, crossing.weaver.position, 27.0) }
}

spec fn is_recorded(crossing: Crossing) -> Bool {
  any bird in crossing.flock.birds {
    can_bear(bird, crossing.weaver.position, 27.0) and has_step_at(crossing.steps, bird)
  }
}

spec fn has_one_new_step(before: Crossing, crossing: Crossing) -> Bool {
  crossing.steps.size == before.steps.size + 1 and any bird in crossing.flock.birds {
    can_bear(bird, crossing.weaver.position, 27.0)
      and ends_on(crossing.steps, bird)
      and not bird.has_carried
  }
}

spec fn has_reached_him(crossing: Crossing) -> Bool {
  crossing.weaver.position.distance_to(crossing.night.herdsman) <= 75.0
}

spec fn has_met(events: [Event]) -> Bool {
  any event in events { event is :ended(:met) }
}

// The flock as it would be once the bridge had been tended.
fn Crossing.tended_flock(self) -> Flock {
  var flock = copy @flock
  _ = bridge.tend(edit flock, @weaver, @expected_steps(), @night)
  flock
}
