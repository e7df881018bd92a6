// The constellation that a crossing leaves behind, and its name.
import math { pi }
import ./crossing { Crossing, Step, threads_at_start }
import ./vector { Vector, turn_between }

// A line of the figure stays within this distance of every foothold that it passes.
const line_tolerance = 45.0

// A straight line between two stars, given by their places in the list.
pub data Line { from: Int, to: Int }

pub data Constellation { name: Text, stars: List<Vector>, lines: List<Line> }

pub fn left_by(crossing: Crossing) -> Constellation {
  // Every foothold becomes a star, and there are no others.
  claim result.stars.size == crossing.steps.size
  claim every i, step in crossing.steps { identical(result.stars[i], step.place) }

  stars = crossing.steps.map(step => step.place)
  lines = join_up(crossing.steps)
  Constellation { name: "The {manner(crossing)} {likeness(stars, lines)}", stars, lines }
}

// The stars at the ends of the lines are the bright ones.
pub fn Constellation.is_bright(self, star: Int) -> Bool {
  @lines.any(line => line.from == star or line.to == star)
}

// Each line is as long as it can be. None follows the thread back from a fall.
fn join_up(steps: [Step]) -> List<Line> {
  var lines = List<Line>(), from = 0
  for to in 0..steps.size {
    goes_on = to + 1 < steps.size and steps[to + 1].arrival != :thread
    if goes_on and is_straight(steps[from..to + 2]) { continue }
    if from < to { lines.push(Line { from, to }) }
    from = if goes_on { to } else { to + 1 }
  }

  lines
}

fn is_straight(steps: [Step]) -> Bool {
  (first, last) = (steps[0].place, steps[steps.size - 1].place)
  steps.all(step => step.place.distance_to_line(first, last) <= line_tolerance)
}

// The first word of the name says how she ran.
fn manner(crossing: Crossing) -> Str {
  if crossing.threads < threads_at_start { return "Mended" }
  if crossing.leaps() > 5 { return "Leaping" }
  if crossing.birds_fooled == 0 { return "Faithful" }
  if crossing.birds_fooled > 200 { return "Wayward" }
  if crossing.stars.in_sky().is_empty() { "Jeweled" } else { "Silver" }
}

// The second word says what the figure looks like.
fn likeness(stars: [Vector], lines: [Line]) -> Str {
  turns = corner_turns(stars, lines)
  crossings = count_crossings(stars, lines)
  reversals = count_reversals(turns)
  if crossings > 1 { return "Tangle" }
  if crossings == 1 {
    return if ends_near_start(stars) { "Heart" } else { "Love Knot" }
  }

  if turns.sum().abs() > 1.4 * pi { return "Conch" }
  if reversals > 2 { return "Dragon" }
  if reversals > 0 { return "Swallow" }
  if turns.sum().abs() > 0.5 { "Bow" } else { "Needle" }
}

fn corner_turns(stars: [Vector], lines: [Line]) -> List<F64> {
  headings = lines.map(line => (stars[line.to] - stars[line.from]).angle())
  var turns = List<F64>()
  for i in 1..lines.size {
    if lines[i - 1].to == lines[i].from { turns.push(turn_between(headings[i - 1], headings[i])) }
  }

  turns
}

fn count_reversals(turns: [F64]) -> Int {
  var count = 0
  for i in 1..turns.size {
    if turns[i - 1] * turns[i] < 0.0 { count += 1 }
  }

  count
}

// Only lines of one unbroken run count, since she often crosses her tracks just after a fall.
fn count_crossings(stars: [Vector], lines: [Line]) -> Int {
  var count = 0, run_start = 0
  for i, line in lines {
    if i > 0 and lines[i - 1].to != line.from { run_start = i }
    count += lines[run_start..i].count(earlier => {
      separates(stars, line, earlier) and separates(stars, earlier, line)
    })
  }

  count
}

// Whether the ends of `other` are on opposite sides of `line`.
fn separates(stars: [Vector], line: Line, other: Line) -> Bool {
  way = stars[line.to] - stars[line.from]
  across = Vector { x: -way.y, y: way.x }
  (stars[other.from] - stars[line.from]).along(across)
      * (stars[other.to] - stars[line.from]).along(across)
    < 0.0
}

fn ends_near_start(stars: [Vector]) -> Bool {
  gap = stars[0].distance_to(stars[stars.size - 1])
  stars.any(star => star.distance_to(stars[0]) > 2.0 * gap)
}
