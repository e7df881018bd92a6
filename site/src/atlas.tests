import ./constellation { Line }

fn entry(name: Str, stars: Int, ticks: Int) -> Entry { Entry { name, stars, ticks, sketch: [] } }

test "more stars beat a quicker time, and a tie keeps the first" {
  var atlas = Atlas {}
  expect atlas.offer(1, entry("first", 1, 900))
  expect atlas.offer(1, entry("starrier", 2, 2000))
  expect not atlas.offer(1, entry("hasty", 1, 100))
  expect atlas.offer(1, entry("quicker", 2, 1999))
  expect not atlas.offer(1, entry("tied", 2, 1999))
  expect atlas.entries.get(1)?.name == "quicker"
}

test "the next night is the first gap in the atlas" {
  var atlas = Atlas {}
  for night in [1, 2, 4] { _ = atlas.offer(night, entry("", 0, 1)) }
  expect atlas.next_night() == 3
  for night in [3, 5, 6, 7] { _ = atlas.offer(night, entry("", 0, 1)) }
  expect atlas.next_night() == 1
}

test "a sketch keeps the figure's shape" {
  stars: List<Vector> = [Vector {}, Vector { x: 450.0, y: -200.0 }, Vector { x: 900.0 }]
  figure = Constellation {
    name: "",
    stars,
    lines: [Line { from: 0, to: 1 }, Line { from: 1, to: 2 }],
  }

  expect sketch_of(figure)
    == [Stroke { x1: 5, y1: 42, x2: 50, y2: 22 }, Stroke { x1: 50, y1: 22, x2: 95, y2: 42 }]
}

test "three lanterns in 24 s replace two in 18 s, and two in 17 s don't replace those" {
  var atlas = Atlas {}
  expect atlas.offer(1, entry("two", 2, 18 * 60)) and atlas.offer(1, entry("three", 3, 24 * 60))
  expect not atlas.offer(1, entry("one let go", 2, 17 * 60))
  expect atlas.entries.get(1) == entry("three", 3, 24 * 60)
}

test "a saved best counts if it has from none to all of its night's stars, and took any time" {
  (night, most) = each((1, 3), (2, 5), (3, 5), (4, 7), (5, 7), (6, 7), (7, 11))
  for (stars, ticks, counts) in [
    (0, 1, true),
    (most, 1, true),
    (-1, 900, false),
    (most + 1, 900, false),
    (most, 0, false),
    (0, -1, false),
  ] {
    var atlas = Atlas {}
    atlas.entries[night] = entry("saved", stars, ticks)
    expect (atlas.best(night) is not none) == counts
    expect atlas.offer(night, entry("slow", 0, 9000)) == not counts
  }
}
