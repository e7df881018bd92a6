// The best constellation of each night. The browser keeps an atlas for each kind of crossing.
import json { Json }
import ./camera { Frame }
import ./constellation { Constellation }
import ./nights
import ./vector { Vector }

pub const sketch_width = 100
pub const sketch_height = 64

// One line of a small sketch of the figure.
pub data Stroke { x1: Int, y1: Int, x2: Int, y2: Int }

pub data Entry { name: Text, stars: Int, ticks: Int, sketch: List<Stroke> }

// Saved entries may have been edited by hand, so other modules only get them through `best`.
pub type Atlas { entries: Map<Int, Entry> = Map() }
pub Atlas is Json

pub fn Atlas.new() -> Atlas { Atlas {} }

// More stars win, and then the quicker crossing.
fn Entry.beats(self, other: Entry) -> Bool {
  @stars > other.stars or (@stars == other.stars and @ticks < other.ticks)
}

// Whether a crossing of that night could have made this entry.
fn Entry.is_possible(self, night: nights.Number) -> Bool {
  0 <= @stars <= nights.numbered(night).stars.size and @ticks > 0
}

spec fn has_crossed(atlas: Atlas, night: nights.Number) -> Bool {
  atlas.entries.get(night) is some(entry) and entry.is_possible(night)
}

pub fn Atlas.best(self, night: nights.Number) -> Entry? {
  claim result == if has_crossed(self, night) { @entries.get(night) } else { none }

  entry = try @entries.get(night)
  if entry.is_possible(night) { entry } else { none }
}

// Returns whether the entry is the night's new best.
pub fn Atlas.offer(edit self, night: nights.Number, entry: Entry) -> Bool {
  claim if result { @best(night) == entry } else { identical(self, old self) }
  claim result or has_crossed(old self, night) or not entry.is_possible(night)
  claim if old @best(night) is some(best) and entry.is_possible(night) {
    result == ((entry.stars, -entry.ticks) > (best.stars, -best.ticks))
  }

  // No night is ever forgotten, loses a star, or gets slower without gaining one.
  claim every number in 1..=nights.count {
    if old @best(number) is some(before) {
      @best(number) is some(after)
        and after.stars >= before.stars
        and (after.stars > before.stars or after.ticks <= before.ticks)
    }
  }

  claim every number, before in old @entries { number == night or @entries.get(number) == before }

  if not entry.is_possible(night) { return false }
  if @best(night) is some(best) and not entry.beats(best) { return false }
  @entries[night] = entry
  true
}

// The first night that hasn't been crossed, or night 1 if they all have.
pub fn Atlas.next_night(self) -> nights.Number {
  claim every number in 1..result { has_crossed(self, number) }
  claim not has_crossed(self, result)
    or (result == 1 and every number in 1..=nights.count { has_crossed(self, number) })

  for number in 1..=nights.count {
    if @best(number) is none { return number }
  }

  1
}

pub fn sketch_of(figure: Constellation) -> List<Stroke> {
  size = Vector { x: F64(sketch_width), y: F64(sketch_height) }
  fitted = camera.framing(figure.stars, Frame { corner: Vector {}, size }.inset(5.0), size)
  figure.lines.map(line => {
    (from, to) =
      (fitted.to_screen(figure.stars[line.from]), fitted.to_screen(figure.stars[line.to]))
    Stroke { x1: whole(from.x), y1: whole(from.y), x2: whole(to.x), y2: whole(to.y) }
  })
}

fn whole(number: F64) -> Int { number.round().to_int_clamped(0, sketch_width) }
