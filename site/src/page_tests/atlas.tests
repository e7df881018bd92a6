// Saving each night's best, and showing it on the title.
import test_tabs { becomes_true, css, wait }
import ../night { Kind }
import ./tabs { open_game, saved_atlas, shown, stars_and_birds, switch_is_at }
import ./twin { Twin, gentle_run, swerving_run }

with test_tabs

test "a crossing goes into the atlas, and is still there after a reload" {
  set_time_limit(120s)
  tab = open_game()
  expect shown(tab, "#night-1 small") == "Not yet crossed"
  tab.click(css("#night-1"))
  var run = Twin(tab, 1)
  run.cross_the_arch()
  expect tab.is_visible("A new constellation for your atlas")

  tab.reload()
  expect shown(tab, "#night-1 small") == "The Faithful Bow|3 of 3 stars, 16.9 s"
  expect tab.attribute(css("#night-1 line:first-child"), "x1") == "5"
  expect shown(tab, "#night-2 small") == "Not yet crossed"
  tab.click("Go on to night 2")
  expect shown(tab, "#stars") == "0 of 5"
}

test "a later night is saved under its own number" {
  set_time_limit(120s)
  tab = open_game()
  tab.click(css("#night-2"))
  var run = Twin(tab, 2)
  while not run.scene.crossing.is_over() { run.chase_star(copy run.scene.crossing.night.herdsman) }
  expect run.scene.crossing.phase == :over(:met)
  wait(4s)
  tab.click("All nights")
  expect shown(tab, "#night-1 small") == "Not yet crossed"
  expect shown(tab, "#night-2 small")
    .ends_with("|5 of 5 stars, {run.scene.crossing.seconds_run().to_fixed(1)} s")
}

test "a worse crossing leaves the atlas as it was" {
  set_time_limit(120s)
  tab = open_game()
  tab.store(:local, "atlas", saved_atlas([(1, 3, 930)]))
  tab.click(css("#night-1"))
  var run = Twin(tab, 1)
  run.cross_the_arch(headings: swerving_run)
  expect tab.is_visible("They meet, under a new constellation")
  crossing = run.scene.crossing
  expect crossing.birds_fooled > 0 and crossing.stars.in_sky().size > 0
  expect tab.texts(css(".meeting dd"))[1..3]
    == ["{3 - crossing.stars.in_sky().size} of 3", "{crossing.birds_fooled}"]
  tab.click("All nights")
  expect shown(tab, "#night-1 small") == "The Old Bow|3 of 3 stars, 15.5 s"
}

test "a crossing in which she lets one of three go counts two, and doesn't replace a slower three" {
  set_time_limit(120s)
  tab = open_game(kind: :lanterns)
  tab.store(:local, "lantern_atlas", saved_atlas([(1, 3, 1440)]))
  tab.click(css("#night-1"))
  var run = Twin(tab, 1, kind: :lanterns)
  run.steer(gentle_run)
  expect stars_and_birds(tab) == "3 of 3|10 birds"
  tab.press("x")
  expect becomes_true(12s, () => tab.is_visible("They meet, after a lantern crossing"))
  expect tab.texts(css(".meeting dd"))[1] == "2 of 3"
  tab.reload()
  expect shown(tab, "#night-1 small") == "The Old Bow|3 of 3 stars, 24.0 s"
}

test "each kind has its own best, an old atlas is plain, and the switch is remembered" {
  set_time_limit(120s)
  tab = open_game()
  old_atlas = saved_atlas([(1, 3, 1014)])
  tab.store(:local, "atlas", old_atlas)
  tab.reload()
  expect switch_is_at(tab) == "Plain" and tab.is_visible("Go on to night 2")
  tab.click("Lanterns")
  expect shown(tab, "#night-1 small") == "Not yet crossed"
  tab.click("Step onto the sky")
  var run = Twin(tab, 1, kind: :lanterns)
  run.cross_the_arch()
  expect tab.is_visible("A lantern crossing for your atlas")
  figures = tab.texts(css(".meeting dd"))
  expect figures[1] == "3 of 3"

  tab.reload()
  expect switch_is_at(tab) == "Lanterns" and tab.is_visible("Go on to night 2")
  expect shown(tab, "#night-1 small").ends_with("|3 of 3 stars, {figures[3]}")
  tab.click("Plain")
  expect shown(tab, "#night-1 small") == "The Old Bow|3 of 3 stars, 16.9 s"
  expect tab.stored(:local, "atlas") == old_atlas
}

test "an atlas that can't be read counts as empty" {
  set_time_limit(120s)
  tab = open_game()
  tab.store(:local, "atlas", "not an atlas")
  tab.reload()
  expect tab.count(css("small", text: "Not yet crossed")) == 7
}

test "a best that no crossing could make counts as not yet crossed, and other nights keep theirs" {
  set_time_limit(240s)
  (kind, slot) = each((Kind.plain, "atlas"), (Kind.lanterns, "lantern_atlas"))
  tab = open_game(kind: kind)
  tab.store(:local, slot, saved_atlas([(1, -2, 900), (2, 99, 900), (3, 2, -600), (4, 0, 1200)]))
  tab.reload()
  for night in 1..=3 {
    expect shown(tab, "#night-{night} small") == "Not yet crossed"
  }

  expect shown(tab, "#night-4 small") == "The Old Bow|0 of 7 stars, 20.0 s"
  expect tab.is_visible("Step onto the sky")

  // This way passes between the stars and the clouds.
  tab.click(css("#night-2"))
  var run = Twin(tab, 2, kind: kind)
  run.run_by([(700.0, -250.0), (1950.0, -380.0), (3300.0, -240.0)])
  run.play_to_card()
  tab.reload()
  expect shown(tab, "#night-2 small")
    .ends_with("|0 of 5 stars, {run.scene.crossing.seconds_run().to_fixed(1)} s")
  expect shown(tab, "#night-4 small") == "The Old Bow|0 of 7 stars, 20.0 s"
}
