# A Bridge of Forty Magpies

A game on a 2D canvas. You run across the river of stars as the weaver, on a bridge with too few
birds. The magpies behind you race ahead to where they think you'll step. Reach the herdsman before
dawn, and your footholds light up as a constellation, which is named for its shape.

    stet run --watch    # serves it at http://127.0.0.1:8080 (needs Node 22.15 or later)
    stet test --scripts # the page's tests need Chromium, and the sound's need Python 3 too
    stet prove
    stet release        # writes the site to site/dist

It's written in Stet, whose pages are experimental. It has only been tried in Chromium.

## What the owner has settled

1. **A foothold that drifts is still the same foothold,** however far it goes. That's how steady
   curves help the birds.
2. **Sag counts in every leap.** A leap takes its length and its pace from the last bird that she
   stood on, with the sag that it had when she left it, even if she has trodden air since. Its
   length is 250 units, less 1.8 for each unit of sag. The pace that she eases to is her running
   pace on that bird: 190 units a second, less 2.4 for each unit of sag. Crossings that were already
   in an atlas stay as they are.
3. **The stars go in front of the birds.** Once the constellation starts to light, the birds pass
   behind its stars and behind the lovers, on the screen and in the saved picture. The lovers, the
   ox and their cloud stay in front of the stars. Once the view has settled, the closing card covers
   no star, whatever the constellation's name, in any window from 320x568 or 568x320 up.
4. **Nothing hides what she needs to see,** in any of those windows. No hint hides an arrow, or
   covers the weaver while she waits, runs or leaps, her ribbons aside. The title's words keep clear
   of her, and the sound button overlaps neither the closing card nor a star of the constellation.
5. **Taking turns.** A bird is spent at under a tenth of its strength. The bird that she's on trades
   once she's off it, and in each tick, trades come before steps are given out.

## Playing

She runs by herself, and turns toward where you point.

| | Steer | Leap | Let go of a lantern | Pause or resume |
|-|-|-|-|-|
| Mouse | Move it | Click | The button | The button |
| Keyboard | Arrows, or W, A, S and D | Space | X | Escape or P |
| Touch | Hold a finger down | Leap, or a second finger | The button | The button |

- The gold thread ahead of her is the birds' guess. Steady curves help them. A sudden turn reddens
  the thread and leaves them puzzled, and may leave her with nothing to stand on.
- Flying, carrying her and guessing wrong all tire a bird. Tired birds fly slower and sag, which
  slows her, in a leap too, and shortens her leap. Stars are optional, and each gives the flock
  some strength.
- No bird will hold still in a thundercloud or a rift, so go round or leap. She can't steer in the
  air, and has to land on a bird before she leaps again.
- If she falls, a thread of silk draws her back. She has three, and a fourth fall ends the night.
- A second finger on the sky leaps as it lands. When the finger that's steering lifts, the one that
  came down next takes over from where it is, with no leap. One that came down on a button never
  steers.
- A tap on a button counts once, whatever other fingers are down, and only "Leap" makes her leap.
- A pause lets go of keys and fingers, and lifting one of those does nothing. A mouse that was
  steering goes on, toward wherever it is when the pause ends. One that wasn't starts only when it
  moves after that.
- The sound button is in the same corner on every screen, and works in a pause too. Only working it
  changes the sound, and that never pauses or resumes the game.
- From a night's start until its card comes up, Space presses no button, except in the pause.
- A key that's still held when a card or the title comes up does nothing there.
- Turning the sound off, here or in another tab, silences everything within a tenth of a second.
  Notes that were cut off don't come back.
- There are seven nights, in any order. The browser keeps each one's best constellation, by most
  stars and then by time. You can also save a picture of one when you've made it.
- A saved best with fewer than no stars, more than its night has, or a time that isn't above zero
  counts as not yet crossed. The other nights keep theirs.

## Lantern crossings

A switch on the title picks Plain or Lanterns. It starts at Plain, and is remembered. "Next night",
"Run again", "Try again" and "Start over" keep the kind. A lantern crossing has the same sky and
rules as a plain one, except for these.

| Night | 1 | 2 | 3 | 4 | 5 | 6 | 7 |
|-|-|-|-|-|-|-|-|
| Birds to a lantern | 10 | 6 | 6 | 4 | 4 | 4 | 3 |
| Seconds until dawn | 25 | 35 | 35 | 45 | 40 | 45 | 60 |

- **Bearers.** A star that she gathers becomes a lantern, and takes its bearers at once: free birds,
  soonest to reach it first; then birds that she has passed, furthest behind first; then birds
  ahead, furthest first. Ties go to the first in the flock. The bird that she's on is never taken,
  and being taken isn't a wrong guess. Bearers fly along with her, and neither tire nor rest.
- **A short bridge.** While she has a lantern, a bird that she has passed lets go three strides
  behind her, in place of seven. When birds run out, the nearest steps get them. A step that waits
  is marked with a cross, and one whose bird is coming with a ring.
- **Taking turns.** A bird with under a tenth of its strength is spent. While she waits, runs or
  leaps, a spent bird that isn't a bearer trades with the strongest bearer at once, if that one has
  half its strength or more. It gives up any foothold and bears that lantern, and the bearer is
  free. One whose step is still ahead trades once she has passed it, and the one that she's on once
  she's off it. Spent birds trade in the flock's order, and of equally strong bearers the first
  goes. A trade isn't a wrong guess, changes no bird's strength and costs her no lantern. Both birds
  fly on from where they are.
- **Letting go.** While she runs or leaps, X or the "Let go" button gives up her newest lantern, and
  so does each fall as it begins. Its bearers are free at once, and its star is back in its place.
  If she's within its reach, she has to leave that before she can gather it again. She has left
  it if she falls outside it, or the thread puts her back outside it, but not if both are within it.
  A star gives strength only the first time. Holding X counts as one press.
- **The end.** Her stars are the lanterns that she has when the lovers meet. The bearers then circle
  the lovers with them, behind the constellation. The card and the saved picture say that it was a
  lantern crossing. The atlas keeps a separate best for each kind, and the title's tiles and main
  button follow the switch. Atlases from before there were lanterns hold plain crossings.
- The gauges show how many birds are left for the bridge, and bearers' marks have their own color.
  The pause explains every color, and that birds take turns.
- "Flock's strength" and the "sagging" hint count only the birds that aren't bearers.
- If she falls away from a storm while any step waits for a bird, the hint is "Too few birds! Turn
  gently, or let a lantern go." That's judged before the fall costs her a lantern.

## The rules that it keeps

### Proved

`stet prove` shows that these hold however she's steered, within the limits that follow the list.

The flock and the bridge:

- There are always exactly forty magpies. Each has at most one job, a foothold or a lantern, and no
  two have the same foothold.
- A new foothold goes to the free bird that can arrive soonest, with a tie to the first in the
  flock. The bird arrives on the tick that it estimated, unless it has left that job by then.
- When steps are given out, the nearest are served first, and one waits only if no bird is free.
- A plain crossing never runs short of birds. While she waits or runs, each of her next nineteen
  steps is given one, unless it's in a storm or under a leap. The bird may still get there too late.
- A foothold drifts only slowly (see "Where the brief was silent"), and not at all once she has
  passed it or stood on it.
- No foothold is ever in a storm. Birds do fly through storms.

Running and leaping:

- While she runs, and isn't leaping, she stands on a bird exactly when one has arrived within 27
  units of her.
- No bird leaves while she's standing on it. It keeps its place and its foothold, and its sag only
  changes where it's drawn.
- When the night ends, the whole bridge holds for three quarters of a second. That she has stepped
  clear by then is only tested.
- A leap's length and pace are set by the sag of the last bird that she stood on, even if she has
  trodden air since. That she then reaches that pace, and comes down at that length, is only tested.

Lanterns:

- A lantern crossing has one lantern for each star that she holds, and a plain one has none. Each
  star is either in the sky or held, never both. When she gathers one is only tested.
- She only ever has to leave a star that she's within reach of, however she got there. That she does
  have to leave one that she gave back is only tested.
- Every lantern has exactly the night's number of bearers. It takes them in the order given under
  "Bearers", and never takes the bird that she's on.
- Being taken doesn't tire or daze a bird, and flying under a lantern neither tires nor rests it.
- While she has a lantern, the birds that are more than three strides behind her let go when steps
  are given out, unless she's on one. That they hold on until then is only tested.
- Letting go gives up one star if she has a lantern and is running or leaping, and otherwise changes
  nothing. Dropping a lantern frees its bearers, and touches no other bird. That the star is the one
  that she gathered last is only tested.

Taking turns:

- A trade is always between a spent bird and a bearer with half its strength or more. It changes
  only their jobs, and costs her no lantern and no step that's ahead. A plain crossing has no
  trades.
- Spent birds trade in the flock's order. The strongest bearers are freed, with a tie to the first.
  Which lantern each bird gets when several trade at once is only tested.
- When steps are given out, a spent bird isn't sent to one, or left free, if a bearer could relieve
  it. It then stays in the bridge only if she's on it, or its step is still ahead.
- That no bird trades while she falls or after the night ends is only tested, and so is that a trade
  isn't counted as a wrong guess.

The constellation and the page:

- The lovers meet exactly when she runs or leaps to within 75 units of him.
- There's a constellation exactly when they have met. It has one star for each foothold that she
  stood on, before or after a fall, and no others.
- Drawing the flock paints all forty birds, and drawing a fully lit constellation paints every star.
  Once it starts to light, its stars are painted over the birds and the lanterns, and the lovers
  over the birds. That all of this then shows, and fits on the screen, is only tested.
- An atlas takes a possible crossing exactly when its night has no possible best, or it beats that
  best. Taking one never loses a possible best or makes it worse, and touches no other night. The
  next night is the first without a possible best. Telling which bests are possible, and keeping the
  atlas in the browser, are only tested.
- Pausing lets go of every key and finger, and keeps the mouse exactly when it was steering. Telling
  whether it was, and following it to the pause's end, are only tested.
- When the first finger on the sky lifts, the second takes over, with no leap. Keeping the fingers in
  order, and following each as it moves, are only tested.
- With the sound off, asking for a note starts none. That nothing else sounds, and that notes
  which have begun or are queued are cut off, are only tested.

The limits of these proofs:

- **The measurements that they rely on are only tested.** Those are distances, whether a place is in
  a storm, a bird's sag, how soon it can arrive, where her next steps are expected, and which steps
  she has passed or will leap over.
- **Some rules are proved of one action:** taking bearers, flying under a lantern, trading, letting
  go, drawing, offering a crossing to an atlas, pausing, lifting a finger and playing a note. That
  the game takes that action at the right moment, with the right facts, is only tested.
- They say nothing of a call that panics.
- Three assume sizes far beyond any night's. Never running short assumes a run of at most a million
  units, slow drift a foothold within a million units of the sky's center and of her, and painting
  every star at most a million stars.

### Only tested

Besides the parts that are named above:

- The birds' guess, which way a foothold drifts and when it's given up, and that birds fly and don't
  jump.
- What tires a bird, how its sag slows her run, and which birds count toward the flock's strength
  and the "sagging" hint.
- Falls and dawn, the lantern that a fall costs, and the hint that it gets.
- When a star can be gathered again, that it gives strength once, and how lanterns fly.
- That each night has birds enough for all of its lanterns, and can be crossed with all of its stars
  or lanterns.
- The constellation's lines and name, and that all of its stars light.
- What changes the sound, that a tap counts once, and when Space presses a button.
- That the hints, the title's words, the closing card and the buttons keep clear of the things that
  this README names, and the rest of the controls, gauges, cards and saving.

Page tests read all forty birds, the mark over a dazed one, the weaver, a star, a cloud, a rift, the
birds' guess, a waiting step, the lanterns, an arrow, her place on the map and the constellation
back from the canvas's pixels, and every star and lantern from the saved picture's. test/sound.py
records what the built page plays, and checks when it's silent.

### The rest

**Checked as it runs:** that the page connects to no other site. None of the game's rules is.

**Neither:** how the music sounds, and the rest of the artwork, which was checked by eye.

## Known limits

- X and P go by their place on a QWERTY keyboard, as W, A, S and D do. On a Dvorak one, Q lets go
  and L pauses, though the page says "Press X".
- In a lantern crossing, the pause scrolls on some phones that are larger than the smallest, such as
  360x660, 375x667 and 390x664. At 360x650, "All nights" is out of sight until it does.
- The star's arrow covers most of the herdsman's when both point the same way.
- With no hint showing, an arrow can cover her when she runs straight away from its star.
- The view can jump once, by up to about 30 pixels, when a hint comes up while she runs down a small
  screen. A pointer that's held still then points at a slightly different angle from her.
- "Too few birds!" shows even if only the far end of the bridge was waiting.
- An atlas that can't be read counts as empty, with no warning. Its text is kept under
  `atlas.unread` or `lantern_atlas.unread`, but the page never offers it.
- A pen leaps whenever it touches the sky, as a click does.
- The "couldn't be saved" notice covers "Leap", the map and the marks at 320x568, until it's
  dismissed. It's Stet's own, outside the game, so Space presses its "Dismiss" even during a night,
  if Tab has gone there.
- Leaving the page and coming back by Back doesn't pause it. Changing tabs does.
- With forced colors, all forty marks are white, and the side of the switch that's picked can hardly
  be read.

## Where the brief was silent

- A foothold may drift toward where she's now expected, with the same bird. At her feet it moves by
  at most 0.75 units in a tick, where she runs about 3. Further ahead it may move by another
  eightieth of its distance, which comes to about 8 units at the far end of the bridge.
- A foothold whose drift would take it into a storm waits at the edge.
- If a foothold is too far out, the bird gives it up, which counts as a wrong guess, and a new
  foothold is made.
- "Every foothold lights up" means every one that she stood on, including those before a fall. The
  birds' wrong guesses don't become stars. After a fall the birds make new footholds, so a place
  that she runs through twice can have two stars.
- A leap starts at whatever speed she has, and eases to its pace in about a tenth of a second. While
  she treads air there's no sag under her, so she speeds up a little until she leaps or finds a
  bird.
- If several free birds would arrive on the same tick, the first in the flock goes.
- A star's strength goes to all forty birds, bearers included.
- In a tick, birds trade after footholds are given up, and a bearer that's freed can be sent to a
  step at once. A spent bird that she was on trades on the first tick that begins with her off it.
- A step that waits gets the next bird to come free. It doesn't take one from a step further ahead.
- Moving the switch in another tab doesn't change the kind of a crossing that's under way, or of
  those that follow from its card.
- While there's a hint, the arrows stay below it. They also step aside for "Leap" and "Let go", and
  for her when the hint has brought them to her height.
- The hint stays where it is, and the view shifts by just enough to keep her below it. So the
  view can jump a little as the "sagging" hint comes up, and a hint may cover her as a fall begins.

## The code

It's all in site/src, apart from the sound's tests in test/. proofs/ has what the prover saved from
its longer searches.

| | |
|-|-|
| The rules | `flock` keeps the brief's rules, and is made of `magpie`s, which may bear a `lantern`. `forecast` is their guess at the `weaver`'s path, and `bridge` keeps them under it. `crossing` plays one of the `nights`, gathers its `stars`, and leaves a `constellation` for the `atlas`. |
| Watching and steering | `scene`, `camera`, `figure`, `sparks`, `melody`, `controls`, and the `pilot` that runs behind the title. These are plain values too. |
| The page | `game` has the state, `stage` the canvas, and draw/ the pictures. `title`, `gauges`, `menus`, `sound`, `touch` and `keepsake` are the rest. |

Of Stet's parts, it uses the look, the icons and the dialog. It leaves widgets/shortcuts, which is
for commands and not for keys that are held, and extra/gestures, which pans and zooms where this
page steers. The title's switch is two plain buttons, since it picks between two names and shows no
panel of its own.
