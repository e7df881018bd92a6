# Reviews

## 2027-01-09, at c6feece

Two bugs, both on phones. None in the rules of the flock, the lanterns or the atlas.

### Bugs, worst first

1. **On a touch screen, Pause does nothing while she's being steered.**
   - Input: at 390x844 or 568x320 with touch, start night 1. Hold one finger on the sky to steer,
     and tap Pause with another.
   - Right: the game pauses. README.md gives that button as the way to pause by touch, and a finger
     is down whenever she's steered. "Let go" does take a second finger.
   - Seen: three taps did nothing. She ran on, and "Dawn in" went from 48 s to 45 s. The button works
     once the first finger is lifted. The sound button ignores a second finger too.
2. **In a short window, the hint covers the weaver as she sets off after a fall.**
   - Input: at 568x320, run night 7 through its first ten stars, leaping the first rift. Don't leap
     the second, which she meets while running down the screen. Wait for the thread to put her back.
   - Right: she can be seen, since the player steers by pointing from where she is. README.md says
     "Nothing hides what she needs to see", from 568x320 up, though its list doesn't name this case.
   - Seen: "No bird will hold still there. Leap the gap, or go round." lies across her, and only her
     hem is clear of it, in a plain or a lantern crossing. At 667x375 and 844x390 it covers her head
     and shoulders. At 320x568 she's clear.

### For the owner to decide

- **The pause doesn't fit some phones that are larger than the smallest.** In a lantern crossing it
  scrolls at 360x660, 375x667 and 390x664. At 360x650, "All nights" is out of sight until it does.
- **Changing thumbs stops the steering.** Put a second finger down and lift the first. She leaps,
  and the finger that's still down doesn't steer her, even when it moves.
- **The star's arrow covers most of the herdsman's** when both point the same way, as in bug 2.
- **"Too few birds!" shows even if only the far end of the bridge waits,** as the ticket asks. In 6 of
  16 such falls, the nearest waiting step was over 13 strides ahead of her.
- **An atlas that can't be read counts as empty, with no warning.** With its text cut short, every
  night said "Not yet crossed", and a crossing with no stars took the place of one with three. The
  old text is kept under `atlas.unread`, but the page never offers it.

### What was tried

- 700 crossings of all seven nights and both kinds, with shaky steering, stray leaps and letting go:
  1.6 million ticks, 563 falls and 5,310 trades. Each tick was checked for forty birds with one job
  each, every lantern's bearers, no foothold in a storm, her footing, her bird holding still, and
  only spent birds trading into lanterns. All held. She never waited over 2 s for the bridge, no bird
  jumped, and no fall came of a near step waiting while a further one had a bird.
- The built page in Chromium, by mouse, keys and touch: night 1 of both kinds, night 7 with all eleven
  lanterns, running out of silk, and each way in and out of the pause.
- The title, the pause and the closing card at 26 window sizes, with and without touch.
- Two tabs, a worse crossing after a better one, and leaving the card while its picture is being
  saved. Nothing was lost. With storage full or blocked, the page says that it couldn't save.
- Not tried: sound, a real phone, and any browser but Chromium.

## 2027-01-09, a second review, at 4a2e630

Three more bugs, all in the controls. None in the rules or the constellation, and no data was lost.
The code hasn't changed since the review above, so its two bugs are still open.

### Bugs, worst first

1. **In the pause, the sound button resumes the game and leaves the sound on.**
   - Input: at 1280x720, start night 3, wait six seconds and press Escape. Click the sound button,
     which is dimmed but in plain sight.
   - Right: the sound goes off, and the game stays paused. README.md says that turning the sound off
     silences everything. The pause has no other way to do it, and while she runs, reaching for the
     button with the mouse steers her.
   - Seen: the pause closed, and the notes played on. She ran into the rift, and "Silk" went from
     "3 of 3" to "2 of 3". A tap at 390x844 resumes it too. Tab doesn't reach the button in a pause.
2. **A late leap turns the sound back on.**
   - Input: start night 1, and click the sound off. Reach the herdsman, and press Space just after
     they meet, before the card comes up. Then press "Next night".
   - Right: the sound stays off. Space is the leap key, and the player didn't touch the sound button
     again. The owner's rule is "With the sound off, the page is silent."
   - Seen: the sound came on, that was saved, and night 2 played its notes. It happened with Space
     0.1 s, 1 s and 3 s after the meeting, and just after her silk ran out on night 3.
3. **On a Dvorak keyboard, X and P do nothing, and Q gives up a lantern.**
   - Input: pick Lanterns, start night 1 and gather the first star. Press X, P and then Q. I sent
     Chromium that layout's events: "x" at KeyB, "p" at KeyR and "q" at KeyX.
   - Right: X lets go, P pauses, and Q does nothing. The title and the pause say "Press X", and
     README.md names both letters, with no word about layouts.
   - Seen: after X and P she ran on with "1 of 3". Q made it "0 of 3", and L paused the game.

### For the owner to decide

- **A pen leaps whenever it touches the sky,** as a click does. On a tablet, a pen that's put down to
  steer sends her into a leap, in which she can't be steered.
- **The "couldn't be saved" notice covers Leap** at 320x568, with the map and the marks. With storage
  full, picking Lanterns brings it up, and it stays through the night unless it's dismissed.
- **Leaving the page and coming back doesn't pause it.** After Back, she's running at once. Changing
  tabs does pause it.
- **With forced colors** (a light high-contrast theme), all forty marks are white, and the side of the
  switch that's picked is gold on gray, which can hardly be read.

### What was tried

- Sound, by counting the notes that the built page starts: a first click or tap under Chromium's
  autoplay rule, and turning it off in the pause, in another tab, while away from the page and with
  storage full. I didn't listen to it.
- 420 shaky crossings as JavaScript, with 595 falls and 197 constellations. No line strayed from its
  footholds or followed a thread, no thread put her back over 30 steps, and "Too sudden!" always came
  within 2 s of a wrong guess. Nor did one stray leap bring that hint unfairly, in 1,820 more crossings.
- The project's 128 tests that need no page pass as JavaScript too.
- 4, 30, 60 and 144 frames a second, keys alone, and reaching for "Let go" with the mouse. Half an
  hour of the title's frames saved nothing, played nothing, and kept the heap at about 3 MB.
- Night 7's short way with no lantern, its saved picture, and turning the phone at the closing card.
  The finale at 3840x1080, 1920x320 and 320x1200, and the title with six long names at 14 sizes.
- Not tried: a real phone, pen or Dvorak keyboard, a screen reader, and any browser but Chromium.
