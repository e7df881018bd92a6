# Reviews

## 2027-01-09, at c6feece

Two bugs, both on phones. None in the rules of the flock, the lanterns or the atlas.

### Bugs, worst first

1. **On a touch screen, Pause does nothing while she's being steered.**
   - Input: at 390x844 or 568x320 with touch, start night 1. Hold one finger on the sky to steer,
     and tap Pause with another.
   - Right: the game pauses. README.md gives that button as the way to pause by touch, and a finger
     is down whenever she's steered. "Let go" does take a second finger.
   - Seen: three taps did nothing. She ran on, and "Dawn in" went from 48 s to 45 s. The button works
     once the first finger is lifted. The sound button ignores a second finger too.
2. **In a short window, the hint covers the weaver as she sets off after a fall.**
   - Input: at 568x320, run night 7 through its first ten stars, leaping the first rift. Don't leap
     the second, which she meets while running down the screen. Wait for the thread to put her back.
   - Right: she can be seen, since the player steers by pointing from where she is. README.md says
     "Nothing hides what she needs to see", from 568x320 up, though its list doesn't name this case.
   - Seen: "No bird will hold still there. Leap the gap, or go round." lies across her, and only her
     hem is clear of it, in a plain or a lantern crossing. At 667x375 and 844x390 it covers her head
     and shoulders. At 320x568 she's clear.

### For the owner to decide

- **The pause doesn't fit some phones that are larger than the smallest.** In a lantern crossing it
  scrolls at 360x660, 375x667 and 390x664. At 360x650, "All nights" is out of sight until it does.
- **Changing thumbs stops the steering.** Put a second finger down and lift the first. She leaps,
  and the finger that's still down doesn't steer her, even when it moves.
- **The star's arrow covers most of the herdsman's** when both point the same way, as in bug 2.
- **"Too few birds!" shows even if only the far end of the bridge waits,** as the ticket asks. In 6 of
  16 such falls, the nearest waiting step was over 13 strides ahead of her.
- **An atlas that can't be read counts as empty, with no warning.** With its text cut short, every
  night said "Not yet crossed", and a crossing with no stars took the place of one with three. The
  old text is kept under `atlas.unread`, but the page never offers it.

### What was tried

- 700 crossings of all seven nights and both kinds, with shaky steering, stray leaps and letting go:
  1.6 million ticks, 563 falls and 5,310 trades. Each tick was checked for forty birds with one job
  each, every lantern's bearers, no foothold in a storm, her footing, her bird holding still, and
  only spent birds trading into lanterns. All held. She never waited over 2 s for the bridge, no bird
  jumped, and no fall came of a near step waiting while a further one had a bird.
- The built page in Chromium, by mouse, keys and touch: night 1 of both kinds, night 7 with all eleven
  lanterns, running out of silk, and each way in and out of the pause.
- The title, the pause and the closing card at 26 window sizes, with and without touch.
- Two tabs, a worse crossing after a better one, and leaving the card while its picture is being
  saved. Nothing was lost. With storage full or blocked, the page says that it couldn't save.
- Not tried: sound, a real phone, and any browser but Chromium.
