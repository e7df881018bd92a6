import ./fixtures { falls, holder, open_sky, run_to, three_in_a_row, walled }
import ./night { Storm }
import ./nights

fn play(edit crossing: Crossing, seconds: F64, intent: Intent = Intent {}) -> List<Event> {
  var events = List<Event>()
  for _ in 0..ticks.covering(seconds) { events.append(crossing.tick(intent)) }
  events
}

test "the clock waits for the bridge, and a straight run then steps on a bird at every stride" {
  var crossing = Crossing(Night { ..open_sky(), herdsman: Vector { x: 1030.0 } })
  _ = play(edit crossing, 0.2)
  expect crossing.phase == :waiting and crossing.ticks_run == 0
  _ = play(edit crossing, 9.0)
  expect crossing.phase == :over(:met) and crossing.birds_fooled == 0

  // She meets him 75 units short, on the bird at 960.
  expect crossing.steps.size == 31
  for i, step in crossing.steps {
    expect step.place.distance_to(Vector { x: F64(i) * 32.0 }) < 0.01
  }

  expect 5.0 < crossing.seconds_run() < 6.0
}

test "the same forty birds carry her for hundreds of steps" {
  var crossing = Crossing(open_sky()), carriers = Set<Int>()
  for _ in 0..3600 {
    expect falls(crossing.tick(Intent {})) == 0
    if crossing.flock.carrier is some(id) { carriers.add(id) }
  }

  expect crossing.steps.size > 300 and carriers.size == 40
}

test "a steady curve fools no one, where swerving tires the flock and drops her" {
  var steady = Crossing(open_sky()), swerving = Crossing(open_sky()), events = List<Event>()
  expect falls(play(edit steady, 12.0, intent: Intent { turn: 0.35 })) == 0
  expect steady.birds_fooled == 0 and steady.flock.strength() > 0.7

  for turn in [0.0, 1.0, -1.0, 1.0] {
    events.append(play(edit swerving, 2.0, intent: Intent { turn }))
  }

  expect swerving.last_mishap == :sudden_turn
  expect falls(events) > 0 and swerving.birds_fooled > 40 and swerving.flock.strength() < 0.7
}

test "a storm has to be leapt" {
  var runner = Crossing(walled(700.0, 55.0)), leaper = Crossing(walled(700.0, 55.0))
  expect falls(play(edit runner, 7.0)) == 1 and runner.last_mishap == :storm

  for _ in 0..720 {
    _ = leaper.tick(Intent { leaps: 590.0 < leaper.weaver.position.x < 600.0 })
  }

  expect leaper.phase == :over(:met) and leaper.threads == 3
  expect leaper.steps.count(step => step.arrival == :leap) == 1
  expect leaper.steps.all(step => (step.place.x - 700.0).abs() >= 55.0)
}

// The steps that they expect swing past the cloud's edge, and a foothold's short cut is through it.
test "a foothold that lags behind her turn isn't drawn through a cloud" {
  center = Vector { x: 700.0, y: 110.0 }
  cloud = Storm { shape: :cloud, from: center, to: center, radius: 150.0 }
  var crossing = Crossing(Night { ..open_sky(), storms: [cloud] })
  for tick in 0..360 {
    _ = crossing.tick(Intent { turn: if tick >= 300 { 0.5 } else { 0.0 } })
    for bird in crossing.flock.birds {
      if bird.is_in_place() { expect bird.position.distance_to(center) >= 150.0 }
    }
  }
}

test "she can't leap from thin air to cross a wide storm" {
  var crossing = Crossing(walled(700.0, 300.0))
  expect falls(play(edit crossing, 6.0, intent: Intent { leaps: true })) == 1
}

// Plays four seconds, with every bird kept either quite fresh or quite spent.
fn under_way(is_spent: Bool) -> Crossing {
  var crossing = Crossing(open_sky())
  for _ in 0..240 {
    _ = crossing.tick(Intent {})
    for id in 0..40 {
      crossing.flock.tire(id, if is_spent { 1.0 } else { -1.0 })
    }
  }

  crossing
}

// Returns how far she went.
fn leap_until_landed(edit crossing: Crossing) -> F64 {
  from = copy crossing.weaver.position
  expect crossing.tick(Intent { leaps: true }).has(:leapt)
  while crossing.weaver.leap is not none { _ = crossing.tick(Intent {}) }
  crossing.weaver.position.distance_to(from)
}

test "spent birds slow her from 183 units a second to 108, and cut her leap from 245 to 189" {
  var fresh = under_way(false), spent = under_way(true)
  expect fresh.weaver.speed.is_near(183.5, 0.5) and spent.weaver.speed.is_near(108.4, 0.5)

  // She comes down at the end of a tick, in which she covers 3.1 units or 1.8.
  expect 245.0 < leap_until_landed(edit fresh) < 248.2
  expect 188.7 < leap_until_landed(edit spent) < 190.7
}

test "a landing costs her bird nearly half of its strength, and a plain step next to none" {
  var crossing = under_way(false), costs = List<(Arrival, F64)>()
  for tick in 0..104 {
    before = copy crossing
    _ = crossing.tick(Intent { leaps: tick == 0 })
    if crossing.steps.size == before.steps.size { continue }
    id = crossing.flock.carrier else panic("she stepped on no bird")
    cost = before.flock.birds[id].strength - crossing.flock.birds[id].strength
    costs.push((crossing.steps[before.steps.size].arrival, cost.round_to(2)))
  }

  expect costs == [(:leap, 0.45), (:stride, 0.0), (:stride, 0.0)]
}

test "she can tread air over one missing bird, and not over three" {
  var over_one = Crossing(walled(704.0, 10.0)), over_three = Crossing(walled(704.0, 40.0))
  expect falls(play(edit over_one, 7.0)) == 0 and over_one.weaver.position.x > 800.0
  expect not over_one.steps.any(step => step.place.x.is_near(704.0, 10.0))
  expect falls(play(edit over_three, 7.0)) == 1
}

test "she may still leap while she treads air" {
  var crossing = Crossing(walled(704.0, 40.0))
  while crossing.ticks_on_air < 10 { _ = crossing.tick(Intent {}) }
  _ = leap_until_landed(edit crossing)
  expect falls(play(edit crossing, 1.0)) == 0 and crossing.leaps() == 1
}

// Plays one tick, in which every bird's sag underfoot is `sag`.
fn tick_with_sag(edit crossing: Crossing, sag: F64, intent: Intent = Intent {}) {
  // Her bird tires by 0.005 before she moves.
  strength = 1.005 - ((sag / 34.0 - 0.08) / 0.92).sqrt()
  for id in 0..40 {
    crossing.flock.tire(id, crossing.flock.birds[id].strength - strength)
  }

  _ = crossing.tick(intent)
}

test "from a sag of 20 she leaps 214 units at 142 a second, even after treading air" {
  ticks_on_air = each(0, 1, 5, 13)
  var crossing = Crossing(walled(704.0, 40.0))
  while crossing.weaver.position.x < 600.0 or crossing.ticks_on_air < ticks_on_air {
    // A bird that she has left may recover, which is no help to her.
    tick_with_sag(edit crossing, if crossing.ticks_on_air == 0 { 20.0 } else { 3.0 })
  }

  tick_with_sag(edit crossing, if ticks_on_air == 0 { 20.0 } else { 3.0 }, intent: Intent {
    leaps: true,
  })

  leap = crossing.weaver.leap else panic("she didn't leap")
  expect (leap.to - leap.from).is_near(214.0, 1e-6)
  while crossing.weaver.leap is not none { _ = crossing.tick(Intent {}) }
  expect crossing.weaver.speed.is_near(142.0, 0.001)
}

test "running 2,800 units takes 15.25 seconds, and leaping at every chance takes 16.8" {
  (leaps, seconds) = each((false, 15.25), (true, 16.8))
  var crossing = Crossing(Night { ..open_sky(), herdsman: Vector { x: 2800.0 } })
  while not crossing.is_over() { _ = crossing.tick(Intent { leaps }) }
  expect crossing.phase == :over(:met) and crossing.threads == 3
  expect crossing.seconds_run().is_near(seconds, if leaps { 0.05 } else { 0.0 })
}

test "the birds under a leap are released, and those at its end are kept" {
  var crossing = under_way(false)
  _ = play(edit crossing, 0.1, intent: Intent { leaps: true })
  leap = crossing.weaver.leap else panic("she didn't leap")
  along = crossing.flock.birds.filter_map(bird => bird.foothold).map(it => it.place.x - leap.from)
  expect along.count(x => 32.0 < x < 213.0) == 0 and along.count(x => 213.0 < x < 277.0) == 2
}

test "after a fall she faces the way that she ran, the birds forget her turn, and the clock ran on" {
  var crossing = Crossing(open_sky())
  _ = play(edit crossing, 8.0, intent: Intent { turn: 0.35 })
  while crossing.phase == :running { _ = crossing.tick(Intent { turn: -1.0 }) }
  (fell_at, heading) = (crossing.ticks_run, crossing.weaver.heading)
  while crossing.phase != :waiting { _ = crossing.tick(Intent {}) }
  expect crossing.ticks_run == fell_at + 90 and crossing.forecast.bend == 0.0

  // She turned a little further between her last step and her fall.
  expect heading > 1.5 and crossing.weaver.heading.is_near(heading, 1.0)
  expect falls(play(edit crossing, 4.0)) == 0 and crossing.phase == :running
}

test "a thread puts her back well short of the storm, three times and no more" {
  var crossing = Crossing(walled(700.0, 55.0))
  while crossing.threads == 3 { _ = crossing.tick(Intent {}) }
  expect crossing.phase == :waiting and crossing.weaver.position.x.is_near(256.0, 0.01)

  expect falls(play(edit crossing, 30.0)) == 3
  expect crossing.phase == :over(:out_of_thread) and crossing.threads == 0
}

test "dawn ends the night, once" {
  var crossing = Crossing(Night { ..open_sky(), seconds_until_dawn: 3 })
  events = play(edit crossing, 8.0)
  expect events.filter(event => event is :ended(_)) == [:ended(:dawn)]
  expect crossing.seconds_run() == 3.0
}

test "they meet if she reaches him on the very tick of dawn, and not if he's two units further" {
  (x, ending) = each((577.0, Ending.met), (579.0, Ending.dawn))
  var crossing = Crossing(Night { ..open_sky(), herdsman: Vector { x }, seconds_until_dawn: 3 })
  events = play(edit crossing, 8.0)
  expect events.filter(event => event is :ended(_)) == [:ended(ending)]
  expect crossing.phase == :over(ending) and crossing.ticks_run == 180
}

test "dawn ends the night in the middle of a fall, which then costs her no thread" {
  var crossing = Crossing(Night { ..walled(700.0, 55.0), seconds_until_dawn: 5 })
  while crossing.phase is :waiting | :running { _ = crossing.tick(Intent {}) }
  expect crossing.phase == :falling(0) and crossing.ticks_run == 247
  while crossing.phase is :falling(_) { _ = crossing.tick(Intent {}) }
  expect crossing.phase == :over(:dawn) and crossing.ticks_run == 300 and crossing.threads == 3
}

test "she gathers the stars that she passes, and they refresh the flock" {
  (near, far) = (Vector { x: 1500.0, y: 80.0 }, Vector { x: 900.0, y: 88.0 })
  var crossing = Crossing(Night { ..open_sky(), stars: [far, near] }), before = 1.0
  while crossing.stars_held() == 0 and not crossing.is_over() {
    before = crossing.flock.strength()
    _ = crossing.tick(Intent {})
  }

  expect crossing.stars.in_sky() == [far] and crossing.flock.strength() > before + 0.05
}

test "the next star is the one after a star that she missed, and last of all the missed one" {
  (missed, second, third) = (Vector { y: 500.0 }, Vector { x: 300.0 }, Vector { x: 900.0 })
  var crossing = Crossing(Night { ..open_sky(), stars: [missed, second, third] })
  expect crossing.stars.next() == missed
  _ = play(edit crossing, 5.0)
  expect crossing.stars.next() == third
  _ = play(edit crossing, 4.0)
  expect crossing.stars.next() == missed
}

// She comes down by the far one of two footholds, a tick before the near one's bird gets there.
test "a foothold that she steps off and back onto is recorded once" {
  var crossing = Crossing(open_sky()), numbers = List<Int>()
  for tick in 0..371 {
    turn = if tick < 170 { 0.0 } else if tick < 240 { 0.6 } else { -1.0 }
    _ = crossing.tick(Intent { turn, leaps: tick == 261 })
    id = crossing.flock.carrier else continue
    number = crossing.flock.birds[id].number() else panic("her bird has no foothold")
    if numbers.last() != number { numbers.push(number) }
  }

  footholds = Set.of(numbers).size
  expect numbers.size == footholds + 1 and crossing.steps.size == footholds
}

fn steps_with_birds(crossing: Crossing) -> List<Int> {
  crossing.flock.birds
    .filter_map(bird => bird.number())
    .map(number => number - next_number(crossing.weaver))
    .filter(ahead => ahead >= 0)
    .sorted()
}

test "three lanterns of ten leave six or seven steps until birds trade, and slow a 26.3 s run to 28.4" {
  var crossing = Crossing(three_in_a_row()), deepest = 0.0
  run_to(edit crossing, 1600.0)
  while not crossing.is_over() {
    // Birds trade from 3,742 units on. Those don't linger behind her, so all ten can be ahead.
    steps = steps_with_birds(crossing)
    most = if crossing.weaver.distance < 3741.0 { 7 } else { 10 }
    expect 6 <= steps.size <= most and steps == List.filled_by(steps.size, ahead => ahead)
    expect crossing.waiting_steps().size == 19 - steps.size
    deepest = max(deepest, crossing.sag())
    expect falls(crossing.tick(Intent {})) == 0
  }

  expect crossing.phase == :over(:met) and crossing.stars_held() == 3
  expect crossing.seconds_run().round_to(1) == 28.4 and deepest.is_near(34.0, 1e-9)
  expect crossing.birds_fooled == 0

  var plain = Crossing(three_in_a_row(birds_to_a_lantern: none))
  while not plain.is_over() {
    _ = plain.tick(Intent {})
    plain.let_go_of_lantern()
    if not plain.is_over() { expect plain.waiting_steps().is_empty() }
  }

  expect plain.stars_held() == 3 and plain.seconds_run().round_to(1) == 26.3
}

test "her third lantern takes every bird behind her and the furthest ahead, and fools none" {
  // The star is reached at each point of a stride, including the tick on which she changes birds.
  third = Vector { x: 1200.0 + F64(each(0..16)) * 2.0 }
  stars = [Vector { x: 400.0 }, Vector { x: 800.0 }, third]
  var crossing = Crossing(Night { ..open_sky(), stars, birds_to_a_lantern: 10 })
  while crossing.stars_held() < 3 { expect falls(crossing.tick(Intent {})) == 0 }

  id = crossing.flock.carrier else panic("her bird was taken")
  hers = crossing.flock.birds[id].number() else panic("her bird has no foothold")
  expect crossing.flock.birds.filter_map(bird => bird.number()).sorted()
    == List.filled_by(10, i => hers + i)
  expect crossing.birds_fooled == 0
}

test "letting go puts the stars back, newest first, and the bridge grows back" {
  var crossing = Crossing(three_in_a_row())
  run_to(edit crossing, 2400.0)
  for sky in [[1200.0][..], [800.0, 1200.0][..], [400.0, 800.0, 1200.0][..]] {
    crossing.let_go_of_lantern()
    expect crossing.stars.in_sky().map(star => star.x) == sky
    expect crossing.flock.birds.count(bird => bird.is_free()) == 10 * sky.size
  }

  before = copy crossing
  crossing.let_go_of_lantern()
  expect crossing == before

  run_to(edit crossing, 3000.0)
  expect steps_with_birds(crossing).size >= 18 and crossing.waiting_steps().is_empty()
  expect falls(play(edit crossing, 15.0)) == 0 and crossing.phase == :over(:met)
  expect crossing.stars_held() == 0 and crossing.seconds_run().round_to(1) == 26.5
}

// Plays until she gathers a star, and returns the most strength that any bird gained in that tick.
fn gain_from_next_star(edit crossing: Crossing, turn: F64) -> F64 {
  loop {
    before = copy crossing.flock.birds
    events = crossing.tick(Intent { turn })
    expect falls(events) == 0 and not crossing.is_over()
    if not events.any(event => event is :gathered(_)) { continue }
    gains = List.filled_by(40, id => crossing.flock.birds[id].strength - before[id].strength)
    return gains.max() else panic("there are no birds")
  }
}

test "she runs on through a star that she let go, and it gives no strength when she loops back" {
  star = Vector { x: 1200.0 }
  var crossing = Crossing(Night { ..open_sky(), stars: [star], birds_to_a_lantern: 10 })
  expect gain_from_next_star(edit crossing, 0.0) > 0.06
  _ = play(edit crossing, 0.1)
  crossing.let_go_of_lantern()
  run_to(edit crossing, 1200.0)
  expect crossing.stars.in_sky() == [star] and crossing.flock.birds_for_bridge() == 40

  // A free bird rests by no more than 0.0025 in a tick.
  expect gain_from_next_star(edit crossing, 0.35) <= 0.0025 and crossing.weaver.distance > 2500.0
  expect crossing.stars.in_sky().is_empty() and crossing.flock.birds_for_bridge() == 30
}

test "she can let go in a leap, and not once the night is over" {
  var crossing = Crossing(three_in_a_row())
  run_to(edit crossing, 1300.0)
  _ = play(edit crossing, 0.2, intent: Intent { leaps: true })
  crossing.let_go_of_lantern()
  expect crossing.weaver.leap is not none and crossing.stars_held() == 2
  _ = play(edit crossing, 30.0)
  crossing.let_go_of_lantern()
  expect crossing.phase == :over(:met) and crossing.stars_held() == 2
}

test "a fall costs her newest lantern as it begins, and she can't let go again until she runs" {
  (first, second) = (Vector { x: 200.0 }, Vector { x: 500.0 })
  var crossing =
    Crossing(Night { ..walled(700.0, 55.0), stars: [first, second], birds_to_a_lantern: 6 })
  run_to(edit crossing, 600.0)
  while crossing.phase == :running {
    expect crossing.flock.birds_for_bridge() == 28
    _ = crossing.tick(Intent {})
  }

  while crossing.phase != :running {
    crossing.let_go_of_lantern()
    expect crossing.stars.in_sky() == [second] and crossing.flock.birds_for_bridge() == 34
    _ = crossing.tick(Intent {})
  }
}

test "on the third night, the thread puts her back by the star that she dropped, each time" {
  var crossing = Crossing(nights.numbered(3, kind: :lanterns)), story = List<(Text, Int, Int)>()
  while not crossing.is_over() {
    for event in crossing.tick(Intent {}) {
      if event is not :fell | :gathered(_) { continue }
      word = if event == :fell {
        "fell"
      } else if crossing.weaver.distance < 1.0 {
        "set off"
      } else {
        "ran"
      }

      story.push((word, crossing.stars_held(), crossing.flock.birds_for_bridge()))
    }
  }

  expect story.map(it => it.0).join(", ")
    == "ran, fell, set off, fell, set off, fell, set off, fell"
  expect story.all(
    ((word, stars, birds)) => (stars, birds) == if word == "fell" { (0, 40) } else { (1, 34) }
  )
  expect crossing.phase == :over(:out_of_thread)
}

test "a star that she fell just outside of is gathered as she sets off, and one she fell within isn't" {
  (star, fell_at, put_back_at, lanterns) = each(
    (Vector { x: 660.0, y: 65.0 }, 85.7, 43.4, 1),
    (Vector { x: 645.0, y: 55.0 }, 82.4, 29.0, 0),
  )

  var crossing = Crossing(Night { ..open_sky(), stars: [star], birds_to_a_lantern: 10 })
  while crossing.phase is :waiting | :running {
    _ = crossing.tick(Intent { turn: if crossing.weaver.distance >= 500.0 { 1.0 } else { 0.0 } })
    crossing.let_go_of_lantern()
  }

  expect crossing.weaver.position.distance_to(star).round_to(1) == fell_at
  while crossing.phase != :running { _ = crossing.tick(Intent {}) }
  expect crossing.weaver.position.distance_to(star).round_to(1) == put_back_at
  _ = crossing.tick(Intent {})
  expect crossing.stars_held() == lanterns and crossing.flock.lanterns.size == lanterns
}

test "lanterns and their bearers keep up with her, and then circle the lovers" {
  var crossing = Crossing(three_in_a_row()), ticks_to_join = List.filled(40, 0)
  run_to(edit crossing, 1800.0)
  while not crossing.is_over() {
    _ = crossing.tick(Intent {})
    for id, bird in crossing.flock.birds {
      // A bird that trades has three quarters of a second to fly to its lantern.
      ticks_to_join[id] = if bird.is_bearer() { ticks_to_join[id] - 1 } else { 45 }
      carried = crossing.flock.lanterns[bird.lantern else continue].position
      expect carried.distance_to(crossing.weaver.position) < 220.0
      expect ticks_to_join[id] > 0 or carried.distance_to(bird.position) < 80.0
    }
  }

  _ = play(edit crossing, 4.0)
  before = copy crossing.flock.lanterns
  _ = play(edit crossing, 2.0)
  for number, carried in crossing.flock.lanterns {
    expect carried.position.distance_to(crossing.night.herdsman).is_near(190.0, 5.0)
    expect carried.position.distance_to(before[number].position) > 150.0
  }
}

fn set_strength(edit crossing: Crossing, id: Int, strength: F64) {
  crossing.flock.tire(id, 1.0)
  crossing.flock.tire(id, -strength)
}

fn birds_where(crossing: Crossing, is_wanted: fn(Magpie) -> Bool) -> List<Int> {
  List.filled_by(40, id => id).filter(id => is_wanted(crossing.flock.birds[id]))
}

// She has just passed step 30, and has two lanterns of four whose bearers all have this strength.
fn with_two_lanterns(strength: F64, night: Night = open_sky()) -> Crossing {
  stars = [Vector { x: 300.0 }, Vector { x: 600.0 }]
  var crossing = Crossing(Night { ..night, stars, birds_to_a_lantern: 4 })
  run_to(edit crossing, 961.0)
  for id in birds_where(crossing, bird => bird.is_bearer()) {
    set_strength(edit crossing, id, strength)
  }

  crossing
}

test "a free bird with 5% relieves the strongest bearer, as she runs or leaps, and one with 10% doesn't" {
  var crossing = with_two_lanterns(0.7)
  _ = crossing.tick(Intent { leaps: each(false, true) })
  strongest = birds_where(crossing, bird => bird.lantern == 0)[2]
  free = birds_where(crossing, bird => bird.is_free())
  for (id, strength) in [(strongest, 0.9), (free[0], 0.1), (free[1], 0.05)] {
    set_strength(edit crossing, id, strength)
  }

  expect crossing.tick(Intent {}).is_empty() and crossing.birds_fooled == 0
  birds = crossing.flock.birds
  expect birds[free[1]].lantern == 0 and birds[free[1]].strength == 0.05
  expect birds[strongest].is_free() and birds[free[0]].is_free()
  expect crossing.stars_held() == 2 and crossing.flock.birds_for_bridge() == 32
}

test "a spent bird behind her trades at once, and one ahead as soon as she has stepped off it" {
  var crossing = with_two_lanterns(0.8)
  (behind, ahead) = (holder(crossing.flock, 28), holder(crossing.flock, 35))
  for id in [behind, ahead] { set_strength(edit crossing, id, 0.05) }
  _ = crossing.tick(Intent {})
  expect crossing.flock.birds[behind].is_bearer() and not crossing.flock.has_foothold(28)
  while crossing.weaver.distance <= 35.0 * 32.0 or crossing.flock.carrier == ahead {
    _ = crossing.tick(Intent {})
    expect crossing.flock.birds[ahead].number() == 35
  }

  _ = crossing.tick(Intent {})
  expect crossing.flock.birds[ahead].is_bearer() and crossing.weaver.distance < 36.0 * 32.0
}

test "letting go frees a lantern's present bearers, and a spent one then trades into the other" {
  var crossing = with_two_lanterns(0.6)
  released = birds_where(crossing, bird => bird.lantern == 1)[0]
  spent = birds_where(crossing, bird => bird.is_free())[0]
  set_strength(edit crossing, released, 0.9)
  set_strength(edit crossing, spent, 0.05)
  while crossing.flock.birds[released].foothold is none { _ = crossing.tick(Intent {}) }
  step = crossing.flock.birds[released].number()
  present = birds_where(crossing, bird => bird.lantern == 1)
  expect present.size == 4 and present.has(spent)

  crossing.let_go_of_lantern()
  expect present.all(id => crossing.flock.birds[id].is_free())
  _ = crossing.tick(Intent {})
  expect crossing.flock.birds[released].number() == step
  expect crossing.flock.birds[spent].lantern == 0 and crossing.flock.birds[spent].strength == 0.05
  expect crossing.stars_held() == 1 and crossing.flock.birds_for_bridge() == 36
}

test "birds trade while she waits, and not while she falls or once the night is over" {
  (phase, trades) =
    each((Phase.falling(0), false), (Phase.waiting, true), (Phase.over(:dawn), false))
  var crossing =
    with_two_lanterns(0.8, night: Night { ..walled(1200.0, 55.0), seconds_until_dawn: 9 })
  while crossing.phase != phase { _ = crossing.tick(Intent {}) }
  spent = birds_where(crossing, bird => bird.is_free())[0]
  set_strength(edit crossing, spent, 0.05)
  _ = crossing.tick(Intent {})
  expect crossing.stars_held() == 1 and crossing.flock.birds[spent].is_bearer() == trades
}

data Move { turn: i8, leaps: Bool, ticks: u8 }

// Holds a move for up to two seconds, in which no bird may jump. `check` sees the crossing before
// and after each tick, and what happened. A move that leaps asks once, or every `leap_gap` ticks.
fn play_move(
  edit crossing: Crossing,
  move: Move,
  check: fn(Crossing, Crossing, [Event]),
  hardest_turn: F64 = 0.5,
  leap_gap: Int = 128,
) {
  turn = F64(move.turn) / 128.0 * hardest_turn
  for tick in 0..Int(move.ticks) / 2 {
    before = copy crossing
    events = crossing.tick(Intent { turn, leaps: move.leaps and tick % leap_gap == 0 })
    for id, bird in crossing.flock.birds {
      expect bird.position.distance_to(before.flock.birds[id].position) < 30.0
    }

    check(before, crossing, events)
  }
}

test "however she runs, birds really fly to her, and each that she stands on is recorded" (
  moves: [Move; 6],
) {
  var crossing = Crossing(walled(700.0, 55.0))
  _ = play(edit crossing, 2.0)
  for move in moves {
    play_move(edit crossing, move, (before, after, _) => {
      if after.phase == :running and after.weaver.leap is none and after.ticks_on_air == 0 {
        expect after.flock.carrier is not none
      }

      id = after.flock.carrier else return
      place = after.flock.birds[id].position
      is_back = before.flock.birds[id].has_carried and after.steps.any(step => step.place == place)
      expect is_back or after.steps.last()?.place == place
      expect place.distance_to(after.weaver.position) <= 27.0
    }, hardest_turn: 2.0)
  }
}

test "however she runs, no leap is longer or quicker than her last bird allows" (moves: [Move; 6]) {
  var crossing = Crossing(walled(704.0, 40.0)), sag = 0.0
  _ = play(edit crossing, 4.0)
  for move in moves {
    play_move(edit crossing, move, (before, after, _) => {
      if before.flock.carrier is some(id) { sag = before.flock.birds[id].sag_underfoot() }
      leap = after.weaver.leap else return
      expect leap.to - leap.from <= 250.0 - 1.8 * sag + 1e-9
      expect after.weaver.speed <= max(before.weaver.speed, 190.0 - 2.4 * sag)
    }, leap_gap: 7)
  }
}

test "however she runs and lets go, every star and bird is accounted for, and no bird jumps" (
  moves: [(Move, Bool); 8],
) {
  stars = [150.0, 150.0, 300.0, 450.0, 600.0].map(x => Vector { x })
  var crossing = Crossing(Night { ..walled(700.0, 55.0), stars, birds_to_a_lantern: 7 })
  _ = play(edit crossing, 3.5)
  for (move, lets_go) in moves {
    if lets_go { crossing.let_go_of_lantern() }
    play_move(edit crossing, move, (_, after, _) => {
      (birds, lanterns) = (after.flock.birds, after.flock.lanterns.size)
      expect lanterns + after.stars.in_sky().size == 5
      expect birds.count(bird => bird.is_bearer() and bird.foothold is none) == 7 * lanterns
      if after.flock.carrier is some(id) { expect birds[id].is_in_place() }
    })
  }
}

test "however she runs with a worn flock, trades lose no bearer and move no bird from under her" (
  moves: [(Move, Bool, [BirdId; 6]); 6],
) {
  var crossing = with_two_lanterns(0.8)
  for (move, lets_go, spent) in moves {
    for id in spent { set_strength(edit crossing, id, 0.05) }
    play_move(edit crossing, move, (before, after, events) => {
      (birds, lanterns) = (after.flock.birds, after.flock.lanterns.size)
      expect falls(events) > 0 or lanterns >= before.flock.lanterns.size
      for number in 0..lanterns {
        expect birds.count(bird => bird.lantern == number and bird.foothold is none) == 4
      }

      if before.flock.carrier is some(id) {
        expect birds[id].position == before.flock.birds[id].position
      }
    })

    if lets_go { crossing.let_go_of_lantern() }
  }
}
