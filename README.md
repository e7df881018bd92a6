# A Bridge of Forty Magpies

A game on a 2D canvas. You run across the river of stars as the weaver, on a bridge with too few
birds. The magpies behind you race ahead to where they think you'll step. Reach the herdsman before
dawn, and your footholds light up as a constellation, which is named for its shape.

    stet run --watch    # serves it at http://127.0.0.1:8080 (needs Node 22.15 or later)
    stet test           # the page's tests need Chromium
    stet prove
    stet release        # writes the site to site/dist

It's written in Stet, whose pages are experimental. It has only been tried in Chromium.

## Playing

She runs by herself, and turns toward where you point.

| | Steer | Leap | Pause |
|-|-|-|-|
| Mouse | Move it | Click | The button |
| Keyboard | Arrows, or W, A, S and D | Space | Escape or P |
| Touch | Hold a finger down | Leap, or a second finger | The button |

- The gold thread ahead of her is the birds' guess. Steady curves help them. A sudden turn reddens
  the thread and leaves them puzzled, and may leave her with nothing to stand on.
- Flying, carrying her and guessing wrong all tire a bird. Tired birds fly slower and sag, which
  slows her and shortens her leap. Stars are optional, and each gives the flock some strength.
- No bird will hold still in a thundercloud or a rift, so go round or leap. She can't steer in the
  air, and has to land on a bird before she leaps again.
- If she falls, a thread of silk draws her back. She has three, and a fourth fall ends the night.
- There are seven nights, in any order. The browser keeps each one's best constellation, by most
  stars and then by time. You can also save a picture of one when you've made it.

## The rules that it keeps

**Proved,** by `stet prove`, for every call that doesn't panic:

- There are always exactly forty magpies. Each has room for only one foothold, and no two have the
  same one.
- A new foothold goes to a free bird, and no other free bird would arrive sooner. It goes without
  one only if all forty are busy. "Sooner" is by each bird's own estimate, which counts its
  distance, tiredness, momentum and daze. That a bird arrives exactly on its estimate is only tested.
- No bird leaves while she's standing on it. The bird that carries her at the start of a tick has
  the same position and foothold at its end, and she only stands on a bird that has arrived. Its sag
  is drawn as an offset from that position. Working out which bird is under her is only tested.
- The constellation has one star at each recorded step, and no others. That every bird she stands on
  is recorded, and that the stars are drawn, are only tested.
- Adding a crossing to the atlas never loses a night, or replaces its best with a worse one.

**Only tested:** the birds' guess, tiring and sagging; leaps, falls and dawn; that each night can be
crossed with all of its stars; the constellation's lines and name; and the controls, gauges, cards
and saving. Page tests read the bridge, her place on the map and the constellation back from the
canvas's pixels.

**Neither:** how the music sounds, and the rest of the artwork, which was checked by eye.

## Where the brief was silent

- A foothold may drift slowly toward where she's now expected, with the same bird. If it's too far
  out, the bird gives it up, which counts as a wrong guess, and a new foothold is made.
- "Every foothold lights up" means every one that she stood on, including those before a fall. The
  birds' wrong guesses don't become stars.
- If several free birds would arrive on the same tick, the first in the flock goes.

## The code

It's all in site/src.

| | |
|-|-|
| The rules | `flock` keeps the brief's rules, and is made of `magpie`s. `forecast` is their guess at the `weaver`'s path, and `bridge` keeps them under it. `crossing` plays one of the `nights`, and leaves a `constellation` for the `atlas`. |
| Watching and steering | `scene`, `camera`, `figure`, `sparks`, `melody`, `controls`, and the `pilot` that runs behind the title. These are plain values too. |
| The page | `game` has the state, `stage` the canvas, and draw/ the pictures. `title`, `gauges`, `menus`, `sound` and `keepsake` are the rest. |

Of Stet's parts, it uses the look, the icons and the dialog. It leaves widgets/shortcuts, which is
for commands and not for keys that are held, and extra/gestures, which pans and zooms where this
page steers.
