// The lovers meet on the seventh night of the seventh month, so there are seven skies to cross.
// Each night's stars are listed in the order of one good way across.
import ./night { Kind, Night, Storm }
import ./vector { Vector }

pub const count = 7

pub type Number = Int where 1 <= it <= count

fn at(x: Int, y: Int) -> Vector { Vector { x: F64(x), y: F64(y) } }

fn cloud(center: Vector, radius: Int) -> Storm {
  Storm { shape: :cloud, from: center, to: center, radius: F64(radius) }
}

// A rift is too wide to run over, and narrow enough to leap from a tired bird.
fn rift(from: Vector, to: Vector) -> Storm { Storm { shape: :rift, from, to, radius: 52.0 } }

// For each night, the birds to a lantern and the seconds until dawn.
const lantern_terms = [(10, 25), (6, 35), (6, 35), (4, 45), (4, 40), (4, 45), (3, 60)]

pub fn numbered(number: Number, kind: Kind = :plain) -> Night {
  if kind == :plain { return plain(number) }
  (birds_to_a_lantern, seconds_until_dawn) = lantern_terms[number - 1]
  Night { ..plain(number), birds_to_a_lantern, seconds_until_dawn }
}

fn plain(number: Number) -> Night {
  match number {
    1 => the_arch()
    2 => the_winding_river()
    3 => the_hairpin()
    4 => the_knot()
    5 => the_ladle()
    6 => the_eye_of_the_storm()
    else => the_seventh_night()
  }
}

fn the_arch() -> Night {
  Night {
    title: "The Arch",
    hint: "Run through the stars to the herdsman. Curve gently, so the magpies can keep up.",
    heading: -0.6,
    stars: [at(600, -400), at(1400, -640), at(2200, -400)],
    herdsman: at(2800, 0),
    seconds_until_dawn: 50,
  }
}

fn the_winding_river() -> Night {
  Night {
    title: "The Winding River",
    hint: "No bird will hold still in a thundercloud. Ease from one bend into the next.",
    heading: -0.7,
    stars: [at(650, -430), at(1300, -30), at(1950, 400), at(2600, -30), at(3250, -430)],
    storms: [cloud(at(700, 20), 170), cloud(at(1950, -60), 190), cloud(at(3200, 30), 170)],
    herdsman: at(3900, 0),
    seconds_until_dawn: 55,
  }
}

fn the_hairpin() -> Night {
  Night {
    title: "The Hairpin",
    hint: "The Queen of Heaven has scratched the sky with her hairpin. Leap at the edge of each rift.",
    stars: [at(520, 0), at(1350, -170), at(2000, -640), at(2750, -760), at(3400, -330)],
    storms: [
      rift(at(820, -900), at(980, 800)),
      rift(at(2330, -1500), at(2440, 300)),
      rift(at(4150, -700), at(3150, 600)),
    ],
    herdsman: at(4100, 150),
    seconds_until_dawn: 55,
  }
}

fn the_knot() -> Night {
  Night {
    title: "The Knot",
    hint: "Hold one curve for long enough, and you'll cross your own path.",
    heading: 0.1,
    stars: [
      at(900, 0), at(1650, -330), at(1750, -900), at(1300, -1130), at(880, -850), at(1050, -330),
      at(1850, 80),
    ],
    storms: [cloud(at(1320, -700), 190), rift(at(2330, -600), at(2270, 800))],
    herdsman: at(2900, 100),
    seconds_until_dawn: 60,
  }
}

fn the_ladle() -> Night {
  Night {
    title: "The Ladle",
    hint: "Seven stars, and some sharp corners. Begin each turn early.",
    heading: -0.45,
    stars: [
      at(450, -220), at(1050, -450), at(1560, -330), at(2130, -150), at(2330, 430), at(3100, 480),
      at(3300, -150),
    ],
    storms: [
      cloud(at(2760, 20), 230),
      cloud(at(1650, 230), 200),
      cloud(at(2500, -600), 210),
      rift(at(1900, -900), at(1790, -20)),
      rift(at(2850, -520), at(3900, -420)),
    ],
    herdsman: at(3250, -1000),
    seconds_until_dawn: 55,
  }
}

fn the_eye_of_the_storm() -> Night {
  Night {
    title: "The Eye of the Storm",
    hint: "The way in grows tighter, and the flock grows tired. Each star gives them strength.",
    heading: -1.0,
    stars: [
      at(500, -620), at(1350, -850), at(2100, -450), at(2250, 300), at(1650, 800), at(950, 620),
      at(760, 30),
    ],
    storms: [
      cloud(at(420, 130), 150),
      cloud(at(850, -440), 140),
      cloud(at(1400, -520), 150),
      cloud(at(1830, -170), 160),
      cloud(at(1780, 330), 160),
      cloud(at(1300, 400), 140),
      rift(at(1640, -400), at(1950, -1150)),
      rift(at(1300, 520), at(1250, 1250)),
    ],
    herdsman: at(1300, -100),
    seconds_until_dawn: 60,
  }
}

fn the_seventh_night() -> Night {
  Night {
    title: "The Seventh Night",
    hint: "He is so near. Take the long way round, and see what you have drawn.",
    heading: -2.4,
    stars: [
      at(-620, -620), at(-850, -1300), at(-400, -1750), at(200, -1560), at(560, -1120),
      at(350, -800), at(140, -1120), at(500, -1560), at(1100, -1750), at(1550, -1300),
      at(1320, -620),
    ],
    storms: [
      cloud(at(350, 60), 200),
      cloud(at(350, -330), 170),
      cloud(at(-330, -1150), 200),
      cloud(at(1030, -1150), 200),
      rift(at(-1350, -880), at(-450, -1010)),
      rift(at(1150, -1010), at(2050, -880)),
    ],
    herdsman: at(760, -40),
    seconds_until_dawn: 75,
  }
}
