import ./crossing { Crossing }
import ./pilot { Pilot }

fn piloted(number: Number) -> Crossing {
  var crossing = Crossing(numbered(number)), pilot = Pilot()
  while not crossing.is_over() { _ = crossing.tick(pilot.decide(crossing)) }
  crossing
}

test "every night can be crossed with all of its stars, no fall, and time for a mistake" {
  for number in 1..=count {
    crossing = piloted(number)
    expect crossing.phase == :over(:met)
      and crossing.stars_left.is_empty()
      and crossing.threads == 3
    expect crossing.ticks_until_dawn() > 15 * 60
  }
}

test "no bank or star is in a storm" {
  for number in 1..=count {
    night = numbered(number)
    for place in night.stars + [night.start, night.herdsman] {
      expect not night.is_stormy_at(place)
    }
  }
}
