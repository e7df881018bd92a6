# A Bridge of Forty Magpies

In a Chinese legend, magpies bridge the river of stars so that two lovers can meet. In this game
only forty have come. You run across the sky as the weaver, and the birds behind you race ahead to
where they think you'll step. Reach the herdsman before dawn, and your footholds light up as a
constellation, which is named for its shape.

The game is a web page that draws on a 2D canvas. It's written in Stet, whose pages are
experimental, and it has only been tried in Chromium.

## Running it

You need Stet, and Node 22.15 or later. Run this in the project's folder, and then open
http://127.0.0.1:8080.

    stet run --watch

The first of these commands proves the claims. The second runs the tests, which takes a few minutes
and needs Chromium and Python 3. The third writes the finished site to site/dist.

    stet prove
    stet test --scripts
    stet release

## Crossing the first night

1. Choose "Step onto the sky". The weaver waits for two seconds while the birds lay her first steps,
   and then she runs by herself.
2. Leave the mouse alone until she gathers the first star, which is straight ahead of her.
3. Hold the mouse a little way ahead of her, and ease it toward the next star, which has a ring
   round it. While that's off the screen, a gold arrow points to it. Keep your curve gentle, so that
   the birds can keep up.
4. After the third star, follow the green arrow to the herdsman. Nothing has to be leapt on this
   night. The run takes about 17 seconds, and dawn comes after 50.

| | Steer | Leap | Let go of a lantern | Pause or resume |
|-|-|-|-|-|
| Mouse | Move it | Click | The button | The button |
| Keyboard | Arrows, or W, A, S and D | Space | X | Escape or P |
| Touch | Hold a finger down | Leap, or a second finger | The button | The button |

## The rules

The rules move in ticks, sixty to a second. Distances are in the sky's own units, and one stride is
32 of them.

### The flock and the bridge

- There are always exactly forty magpies. Each has at most one job, a foothold or a lantern, and no
  two have the same foothold.
- The gold thread ahead of her is the birds' guess at her next nineteen steps. Each of those gets a
  foothold, unless it's in a storm or under a leap. A sudden turn reddens the thread, and may leave
  her with nothing to stand on.
- A new foothold goes to the free bird that can arrive soonest, with a tie to the first in the
  flock. The bird arrives on the tick that it estimated, which may still be too late.
- The nearest steps are served first, and one waits only if no bird is free. It then gets the next
  bird to come free, and doesn't take one from a step further ahead. A step that waits is marked
  with a cross, and one whose bird is coming with a ring.
- A foothold drifts toward where she's now expected, and is still the same foothold with the same
  bird however far it goes. That's how steady curves help the birds. At her feet it moves by at most
  0.75 units in a tick, where she runs about 3. Further ahead it may move by another eightieth of
  its distance, which comes to about 8 units at the far end of the bridge. It stops once she has
  passed it or stood on it.
- If a foothold is too far out, its bird gives it up and is left puzzled, and a new foothold is
  made. That counts as a wrong guess.
- No bird leaves while she's standing on it. One that she has passed leaves when it's seven strides
  behind her, or three while she has a lantern.
- No bird will hold still in a storm, which is a thundercloud or a rift, though birds do fly through
  them. A foothold whose drift would take it into one waits at the edge.

### Running, leaping and falling

- She turns toward where you point. She stands on a bird whenever one has arrived within 27 units of
  her, and can tread air over one missing bird.
- She has to go round a storm or leap it. She can't steer in the air, and has to land on a bird
  before she leaps again.
- If she falls, a thread of silk draws her back, and the birds make new footholds. She has three
  threads, and a fourth fall ends the night.

### Strength and sag

- Flying, carrying her and guessing wrong all tire a bird. A tired bird flies more slowly, and sags
  under her. Its sag changes where it's drawn, but not where its foothold is.
- Sag slows her. Her pace on a bird is 190 units a second, less 2.4 for each unit of sag. While she
  treads air there's no sag under her, so she speeds up a little.
- Every leap takes its length and its pace from the last bird that she stood on, with the sag that
  it had when she left it, even if she has trodden air since. Its length is 250 units, less 1.8 for
  each unit of sag. It starts at whatever speed she has, and eases to her pace on that bird in about
  a tenth of a second.
- Stars are optional. The first time that she gathers one, it gives some strength to all forty
  birds.

### Lanterns

A switch on the title picks Plain or Lanterns. It starts at Plain, and is remembered. "Next night",
"Run again", "Try again" and "Start over" keep the kind of the crossing before, even if another tab
has moved the switch. Both kinds have the same skies, but in a lantern crossing birds have to carry
each star that she gathers, and dawn comes sooner.

| Night | 1 | 2 | 3 | 4 | 5 | 6 | 7 |
|-|-|-|-|-|-|-|-|
| Birds to a lantern | 10 | 6 | 6 | 4 | 4 | 4 | 3 |
| Seconds until dawn | 25 | 35 | 35 | 45 | 40 | 45 | 60 |

- A star that she gathers becomes a lantern, and takes its bearers at once. Free birds go first,
  starting with the soonest to reach it. Next come the birds that she has passed, starting with the
  furthest behind, and then the birds ahead, starting with the furthest. A tie goes to the first in
  the flock.
- The bird that she's on is never taken, and being taken isn't a wrong guess. Bearers fly along with
  her, and neither tire nor rest.
- While she runs or leaps, she can let go of her newest lantern. Each fall also costs her that one,
  as it begins. Its bearers are free at once, and its star is back in its place.
- If she's within reach of a star that she let go, she has to leave its reach before she can gather
  it again. She has left it if she falls outside it, or the thread puts her back outside it, but not
  if both are within it.

### Taking turns

- A bird with under a tenth of its strength is spent. While she waits, runs or leaps, a spent bird
  that isn't a bearer trades at once with the strongest bearer, if that one has half its strength or
  more. It gives up any foothold and bears that lantern, and the bearer is free.
- A spent bird whose step is still ahead trades once she has passed it. The one that she's on trades
  on the first tick that begins with her off it.
- Spent birds trade in the flock's order, and of equally strong bearers the first goes.
- In each tick, birds trade after footholds are given up and before steps are given out, so a bearer
  that's freed can be sent to a step at once.
- A trade isn't a wrong guess, changes no bird's strength and costs her no lantern. Both birds fly
  on from where they are.

### The end of a night

- The lovers meet when she runs or leaps to within 75 units of him, even on the very tick of dawn.
  Otherwise dawn ends the night, even in the middle of a fall.
- When the night ends, the whole bridge holds for three quarters of a second, while she steps clear.
- The constellation has one star for each foothold that she stood on, including those before a fall,
  so a place that she runs through twice can have two. The birds' wrong guesses don't become stars.
- Once the constellation starts to light, the birds pass behind its stars and behind the lovers. The
  lovers, the ox and their cloud stay in front of the stars. You can save a picture of it, which is
  drawn the same way.
- In a lantern crossing, her stars are the lanterns that she has when the lovers meet. The bearers
  then circle the lovers with them, behind the constellation. The card and the saved picture say
  that it was a lantern crossing.

### The atlas

- There are seven nights, which you can cross in any order. The browser keeps each one's best
  constellation, by most stars and then by time.
- Each kind of crossing has its own bests, and the title's tiles and main button follow the switch.
  The main button starts the first night that hasn't been crossed, or night 1 if they all have.
- A best that's already saved stays as it is, whatever rules it was made under. One that was saved
  with no kind counts as plain.
- A saved best with fewer than no stars, more than its night has, or a time that isn't above zero
  counts as not yet crossed. The other nights keep theirs.

### Keys, fingers and the pause

- A second finger on the sky leaps as it lands. When the finger that's steering lifts, the one that
  came down next takes over from where it is, with no leap. One that came down on a button never
  steers.
- A tap on a button counts once, whatever other fingers are down, and only "Leap" makes her leap.
  "Leap" and "Let go" count a finger as it lands, and the other buttons as it lifts.
- Holding X counts as one press. A key that's still held when a card or the title comes up does
  nothing there.
- From a night's start until its card comes up, Space presses no button, except in the pause.
- A pause releases keys and fingers, and lifting one of those does nothing. A mouse that was
  steering goes on, toward wherever it is when the pause ends. One that wasn't starts only when it
  moves after that.

### Sound

- The sound button is in the same corner on every screen, and works in a pause too. Only working it
  changes the sound, and that never pauses or resumes the game.
- Turning the sound off, here or in another tab, silences everything within a tenth of a second.
  Notes that were cut off don't come back.

### Gauges, hints and arrows

- Each bird has a mark, whose height is its strength and whose color is its job. The pause explains
  every color. In a lantern crossing it also says that birds take turns, and the gauges show how
  many birds are left for the bridge.
- "Flock's strength" and the "sagging" hint count only the birds that aren't bearers.
- If she falls away from a storm while any step waits for a bird, the hint is "Too few birds! Turn
  gently, or let a lantern go." That's judged before the fall costs her a lantern.

The rest of these hold in any window from 320x568 or 568x320 up.

- No hint covers the weaver while she waits, runs or leaps, her ribbons aside. The hint stays where
  it is, and the view shifts by just enough to keep her below it. It may cover her as a fall begins.
- The arrows stay below any hint. They also step aside for "Leap" and "Let go", and for her when the
  hint has brought them to her height.
- The title's words keep clear of her.
- Once the view has settled, the closing card covers no star of the constellation, whatever its
  name. The sound button overlaps neither the card nor a star.

## What's proved, and what's only tested

### Proved

`stet prove` shows that these rules hold however she's steered, within the limits that follow.

**The flock and the bridge.** The count of forty and the birds' single jobs are proved. So are which
bird gets a new foothold, that it arrives on its estimate unless it has left that job by then, and
which steps are served first or wait. A plain crossing never runs short of birds while she waits or
runs. The limits on a foothold's drift hold, no foothold is ever in a storm, and the bird that she's
on keeps its place and its foothold. While she has a lantern, the birds that are too far behind her
leave when steps are given out, unless she's on one. That they hold on until then is only tested.

**Running and leaping.** While she runs and isn't leaping, she stands on a bird exactly when the
rule says. A leap's length and pace are set by her last bird's sag. That she then reaches that pace,
and comes down at that length, is only tested.

**Lanterns.** A lantern crossing has one lantern for each star that she holds, and a plain one has
none. Each star is either in the sky or held, never both, but when she gathers one is only tested.
Every lantern has exactly the night's number of bearers, and takes them in the order given, never
from under her. Being taken doesn't tire or daze a bird, and bearing neither tires nor rests it.

Letting go gives up one star if she has a lantern and is running or leaping, and otherwise changes
nothing. Dropping a lantern frees its bearers, and touches no other bird. That the star is the one
that she gathered last is only tested. She only ever has to leave a star that she's within reach of,
however she got there. That she does have to leave one that she let go is only tested.

**Taking turns.** Only the birds that the rule names ever trade, and they do so in its order. A
trade changes only their jobs, and costs her no lantern and no step that's ahead. A plain crossing
has no trades. When steps are given out, no spent bird whose turn has come is sent to one, left free
or left in the bridge, if a bearer could relieve it. Which lantern each bird gets when several trade
at once is only tested. So is that no bird trades while she falls or after the night ends, and that
a trade isn't counted as a wrong guess.

**The end of a night.** The lovers meet exactly when she comes near enough, and there's a
constellation exactly when they have met. It has the stars that the rule gives it, and no others.
The bridge holds for its time after any ending, but that she has stepped clear by then is only
tested. Drawing the flock paints all forty birds, and drawing a fully lit constellation paints every
star. Once it starts to light, its stars are painted over the birds and the lanterns, and the lovers
over the birds. That all of this then shows, and fits on the screen, is only tested.

**The atlas.** It takes a possible crossing exactly when its night has no possible best, or it beats
that best. Taking one never loses a possible best or makes it worse, and touches no other night. The
next night is the first without a possible best. Telling which bests are possible, and keeping the
atlas in the browser, are only tested.

**Input and sound.** Pausing releases every key and finger, and keeps the mouse exactly when it was
steering. Telling whether it was, and following it to the pause's end, are only tested. When the
first finger on the sky lifts, the second takes over with no leap. Keeping the fingers in order, and
following each as it moves, are only tested. With the sound off, asking for a note starts none. That
nothing else sounds, and that notes which have begun or are queued are cut off, are only tested.

### The limits of the proofs

- The measurements that they rely on are only tested. Those are distances, whether a place is in a
  storm, a bird's sag, how soon it can arrive, where her next steps are expected, and which steps
  she has passed or will leap over.
- Some rules are proved of one action: taking bearers, flying under a lantern, trading, letting go,
  drawing, offering a crossing to an atlas, pausing, lifting a finger and playing a note. That the
  game takes that action at the right moment, with the right facts, is only tested.
- They say nothing of a call that panics.
- Three assume sizes far beyond any night's. Never running short assumes a run of at most a million
  units. Slow drift assumes a foothold within a million units of the sky's center and of her.
  Painting every star assumes at most a million stars.

### Only tested

Besides the parts that are named above, the tests alone check these:

- They check the birds' guess, which way a foothold drifts and when it's given up, and that birds
  fly and don't jump.
- They check what tires a bird, how its sag slows her run, and which birds count toward the flock's
  strength and the "sagging" hint.
- They check falls and dawn, the lantern that a fall costs, and the hint that it gets.
- They check when a star can be gathered again, that it gives strength once, and how lanterns fly.
- They check that each night has birds enough for all of its lanterns, and can be crossed with all
  of its stars or lanterns.
- They check the constellation's lines and name, and that all of its stars light.
- They check what changes the sound, that a tap counts once, and when Space presses a button.
- They check all that has to keep clear on the screen, and the rest of the controls, gauges, cards
  and saving.

Page tests read all forty birds, the mark over a dazed one, the weaver, a star, a cloud, a rift, the
birds' guess, a waiting step, the lanterns, an arrow, her place on the map and the constellation
back from the canvas's pixels, and every star and lantern from the saved picture's. test/sound.py
records what the built page plays, and checks when it's silent.

The page checks as it runs that it connects to no other site. None of the game's rules is checked
that way. How the music sounds is neither proved nor tested, and the rest of the artwork was only
checked by eye.

## Known limits

- X and P go by their place on a QWERTY keyboard, as W, A, S and D do. On a Dvorak one, Q lets go
  and L pauses, though the page says "Press X".
- A pen leaps whenever it touches the sky, as a click does.
- Leaving the page and coming back by Back doesn't pause it. Changing tabs does.
- In a lantern crossing, the pause scrolls on some phones that are larger than the smallest, such as
  360x660, 375x667 and 390x664. At 360x650, "All nights" is out of sight until it does.
- The star's arrow covers most of the herdsman's when both point the same way.
- With no hint showing, an arrow can cover her when she runs straight away from its star.
- The view can jump once, by up to about 30 pixels, when a hint comes up while she runs down a small
  screen. A pointer that's held still then points at a slightly different angle from her.
- "Too few birds!" shows even if only the far end of the bridge was waiting.
- An atlas that can't be read counts as empty, with no warning. Its text is kept under
  `atlas.unread` or `lantern_atlas.unread`, but the page never offers it.
- The "couldn't be saved" notice covers "Leap", the map and the marks at 320x568, until it's
  dismissed. It's Stet's own, outside the game, so Space presses its "Dismiss" even during a night,
  if Tab has gone there.
- With forced colors, all forty marks are white, and the side of the switch that's picked can hardly
  be read.

## The code

The program is in site/src, and its styles are in site/style.css. A good place to start is
`Crossing.tick`, in crossing.stet.

- **The rules** are plain values. `flock` keeps the brief's rules, and is made of `magpie`s, which
  may bear a `lantern`. `forecast` is their guess at the `weaver`'s path, and `bridge` keeps them
  under it. `crossing` plays a `night`, which is one of the seven `nights`, gathers its `stars`, and
  leaves a `constellation` for the `atlas`. They all use `ticks` and `vector`. flock.stet,
  bridge.stet and crossing.stet each end with the terms that their claims use.
- **Watching** is done with plain values too. `scene` fits the ticks to the frames, and has the
  weaver's `figure`, the `sparks` and the `camera`. `aiming` moves the camera to suit the page's
  `layout`. `melody` picks the notes, and the `pilot` runs behind the title.
- **Input** is in input/. `keys` handles the keyboard, `presses` has the sky and the three kinds of
  button, and `controls` turns both into what the weaver does.
- **The page** starts in `app`. `game` has its state, `stage` runs the canvas, `measure` takes the
  layout from the page, and draw/ has the pictures. `title`, `gauges`, `menus`, `sound` and
  `keepsake`, which saves the picture, are the rest.
- **The tests** of a module are in it or beside it, and share fixtures.tests. The page's are in
  app.tests and page_tests/, which has a file for each subject. There, tabs.tests opens and reads
  the page, and twin.tests plays the same run beside it. The sound's are in test/, at the project's
  top.

proofs/ has what the prover saved from its longer searches, and saved/ records the shape of what the
browser keeps.

Of Stet's parts, the page uses the look, the icons and the dialog. It leaves widgets/shortcuts,
which is for commands and not for keys that are held, and extra/gestures, which pans and zooms where
this page steers. The title's switch is two plain buttons, since it picks between two names and
shows no panel of its own.
