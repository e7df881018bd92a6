@import "stet/look";

@palette { color: #e9b85f }

:root {
  --gold: #ffd68a;
  --paper: #f4f1ff;
  --dim: #b9c1ea;
  --coral: #ff7076;
  --jade: #5fe0a8;
  --edge: rgb(255 214 138 / 0.32);
  --glass: rgb(9 13 44 / 0.86);
  --font-sans: "Iowan Old Style", "Palatino Linotype", Palatino, Georgia, "Liberation Serif", serif;
  --font-heading: var(--font-sans);
}

body { margin: 0; overflow: hidden; background: #090d2c }
main { position: fixed; inset: 0; color: var(--paper); font-size: 1.125rem; outline: none }
canvas { position: absolute; inset: 0; width: 100%; height: 100%; touch-action: none }
h1, h2, p { margin: 0 }
h1, h2 { color: var(--gold); font-weight: 400; letter-spacing: 0; line-height: 1.08 }

button {
  min-height: 2.75rem;
  padding-inline: 1.25rem;
  border: 1px solid var(--edge);
  border-radius: 2rem;
  background: var(--glass);
  color: var(--paper);
  font-size: 1.05rem;
}
button:hover { border-color: var(--gold) }
button:focus-visible { outline: 2px solid var(--paper); outline-offset: 2px }
button.primary { background: var(--gold); color: #1b1438; font-weight: 700 }

.how { color: var(--dim); font-size: 1rem }
.for-touch, button.for-touch { display: none }
@media (pointer: coarse) {
  .for-touch, button.for-touch { display: block }
  .for-mouse { display: none }
}

/* The title */

/* measure.stet measures .room, which is empty, and the camera keeps the weaver in it. */
.title {
  position: absolute;
  inset: 0;
  display: grid;
  grid-template: "words room" 1fr "nights nights" max-content / min(31rem, 64%) minmax(0, 1fr);
  gap: var(--title-gap);
  padding: clamp(1.25rem, 7vh, 4.5rem) clamp(1.25rem, 5vw, 4.5rem) 1.25rem;
  overflow: auto;
  background: linear-gradient(100deg, rgb(9 13 44 / 0.8), transparent 55%);
  --title-gap: 1.1rem;
}
.words { grid-area: words; display: flex; flex-direction: column; gap: var(--title-gap) }
.room { grid-area: room }
.title h1 { font-size: clamp(2.4rem, min(6vw, 11vh), 4.6rem) }
.title h1 small { display: block; color: var(--paper); font-size: 0.45em; font-style: italic }
.title p { max-width: 27rem }
.title nav { grid-area: nights; display: flex; gap: 0.6rem; padding: 4px; overflow-x: auto }

.choices { display: flex; flex-wrap: wrap; align-items: center; gap: 0.4rem 0.8rem }
.kinds { display: flex; border: 1px solid var(--edge); border-radius: 2rem; background: var(--glass) }
.kinds button { padding-inline: 1rem; border-color: transparent; background: none; box-shadow: none; color: var(--dim) }
.kinds button[aria-pressed="true"] { border-color: var(--gold); background: rgb(255 214 138 / 0.18); color: var(--gold) }

button.night {
  display: flex;
  flex: 0 0 9.7rem;
  flex-direction: column;
  justify-content: start;
  gap: 0;
  height: auto;
  padding: 0.6rem 0.3rem;
  border-radius: 0.8rem;
  font-size: 0.98rem;
  line-height: 1.3;
}
.night svg { width: 5.6rem; height: 3.6rem; margin-bottom: 0.2rem }
.night line { stroke: var(--gold); stroke-width: 0.9 }
.night circle { fill: white }
.night text { fill: #6672b8; font-size: 36px; font-style: italic; text-anchor: middle }
.night small { color: var(--dim); font-size: 0.8rem; font-weight: 400 }
.night small.name { color: var(--gold); font-style: italic }

@media (orientation: portrait) {
  .title {
    grid-template: "words" max-content "room" minmax(4.5rem, 1fr) "nights" max-content / minmax(0, 1fr);
    background: linear-gradient(rgb(9 13 44 / 0.9) 25%, transparent 60%);
  }
}
@media (max-height: 680px), (max-width: 480px) {
  .title { padding-block: 1.25rem 0.5rem; font-size: 1rem; line-height: 1.35; --title-gap: 0.6rem }
  .title .how { font-size: 0.9rem }
  .choices button { padding-inline: 0.8rem; font-size: 1rem }
}
@media (max-height: 480px), (max-height: 680px) and (max-width: 480px) {
  .title { padding: 0.6rem 0.75rem 0.2rem; font-size: 0.9rem; line-height: 1.22; --title-gap: 0.35rem }
  .title h1 { font-size: 2rem }
  .title p { max-width: none }
  .title .how { font-size: 0.82rem }
  .choices { column-gap: 0.5rem }
  .choices button { padding-inline: 0.65rem; font-size: 0.95rem }
  button.night { flex-basis: 8.8rem; padding-block: 0.25rem; font-size: 0.9rem; line-height: 1.2 }
  .night svg { width: 3.4rem; height: 2.1rem; margin: 0 }
}
@media (max-height: 380px) {
  .title h1 { font-size: 1.7rem }
  .title h1 small { display: inline; font-size: 0.6em }
  .night svg { height: 1.5rem }
}

/* The gauges let the pointer through to the sky. */

.overhead, .roll { position: absolute; pointer-events: none; user-select: none; text-shadow: 0 1px 6px #090d2c }

.overhead { inset: 0 0 auto }

.gauges {
  display: flex;
  align-items: start;
  gap: 0.5rem;
  padding: 0.75rem 4rem 1.5rem 1.25rem;
  background: linear-gradient(rgb(9 13 44 / 0.7), transparent);
}
.gauges h2 { flex: 1; font-size: 1.4rem }
.gauges small, .gauges dt {
  display: block;
  color: var(--dim);
  font-size: 0.72rem;
  line-height: 1.5;
  letter-spacing: 0.12em;
  text-transform: uppercase;
}
.gauges dl { display: flex; gap: 1.4rem; margin: 0 0.8rem 0 0; white-space: nowrap }
.gauges dd { margin: 0; font-size: 1.25rem; line-height: 1.1; font-variant-numeric: lining-nums tabular-nums }
.gauges .low dd { color: var(--coral) }
button.round { flex: none; width: 2.75rem; padding: 0; pointer-events: auto; touch-action: none }
button.sound { position: fixed; top: 0.75rem; right: 0.75rem }

.advice {
  width: fit-content;
  max-width: min(36rem, 100% - 2rem);
  margin: -0.5rem auto 0;
  padding: 0.4rem 1.1rem;
  border-radius: 1.2rem;
  background: rgb(9 13 44 / 0.66);
  font-size: 1.2rem;
  font-style: italic;
  text-align: center;
  text-wrap: balance;
}
.advice:empty { padding: 0 }

.roll { bottom: 0.7rem; left: 50%; width: min(18rem, 32vw); translate: -50%; color: var(--dim); font-size: 0.85rem; text-align: center; white-space: nowrap }
.marks { display: flex; align-items: end; gap: 1%; height: 1.5rem }
.marks i { flex: 1; border-radius: 2px }
i.racing { background: #4f86d6 }
i.holding { background: var(--gold) }
i.fooled { background: var(--coral) }
i.bearing { background: var(--jade) }

.thumb { position: absolute; right: 1rem; bottom: 1rem; display: grid; gap: 0.6rem; width: 5.5rem; pointer-events: none }
.thumb button { padding: 0; pointer-events: auto; touch-action: none; user-select: none }
button.leap { height: auto; aspect-ratio: 1; border-radius: 50%; border-color: var(--gold) }
button.let-go { border-color: var(--jade) }
button.let-go.idle { opacity: 0.55 }

@media (max-width: 600px) {
  .gauges { padding-inline: 0.9rem 4rem }
  .gauges h2 { position: absolute; width: 1px; overflow: hidden; clip-path: inset(50%) }
  .gauges dl { flex: 1; flex-wrap: wrap; gap: 0.2rem 1rem; margin: 0 }
  .advice { font-size: 1.1rem }
  .roll { font-size: 0.75rem; left: 53% }
}
@media (max-height: 480px) {
  .advice { margin-top: -1.1rem; padding-block: 0.2rem; font-size: 1rem; line-height: 1.25 }
  .advice:empty { padding: 0 }
}
@media (max-width: 360px) {
  .gauges dl { column-gap: 0.6rem }
  .gauges dd { font-size: 1.1rem }
  .thumb { right: 0.75rem; width: 4.75rem }
}

/* The pause, and the card at the end */

.panel {
  box-sizing: border-box;
  width: min(27rem, 100vw - 1.5rem);
  padding: 1.5rem;
  border: 1px solid var(--edge);
  border-radius: 1rem;
  background: var(--glass);
  color: var(--paper);
  font-size: 1.1rem;
  text-align: center;
}
.panel > * + * { margin: 0.8rem 0 0 }
.panel h2 { font-size: 2rem }
.panel footer { display: flex; flex-wrap: wrap; justify-content: center; gap: 0.5rem; margin-top: 1.2rem }
/* The pause only fades in. If it rose, it would carry the sound button out of its corner. */
dialog.panel { background: #10153c; animation: appear 0.15s }
dialog.panel > .sound { margin: 0 }
dialog.panel p:not(.how) { color: inherit }
.legend { display: grid; grid-template-columns: auto; justify-content: center; gap: 0 1.2rem; padding: 0; list-style: none; font-size: 0.95rem; text-align: start }
.legend li { margin: 0 }
.legend i { display: inline-block; width: 0.4rem; height: 0.85rem; margin-right: 0.5rem; border-radius: 2px; vertical-align: -0.1rem }

@media (max-height: 640px) {
  dialog.panel { max-width: none; max-height: calc(100% - 1rem); padding: 0.8rem 1rem; font-size: 0.95rem; line-height: 1.3 }
  dialog.panel > * + *, dialog.panel footer { margin-top: 0.45rem }
  dialog.panel h2 { font-size: 1.5rem }
  dialog.panel .how, .legend { font-size: 0.88rem }
}
@media (max-height: 640px) and (orientation: landscape) {
  dialog.panel { width: min(34rem, 100vw - 1.5rem) }
  .legend { grid-template-columns: auto auto }
}

/* In the smallest windows the pause reaches the sound button, so it takes that into its corner. */
@media (max-width: 360px) and (max-height: 600px) {
  dialog.panel { width: calc(100vw - 1rem); margin-top: 0.5rem; padding-top: 3rem }
}
@media (max-width: 600px) and (max-height: 340px) {
  dialog.panel { width: calc(100vw - 1rem); margin-top: 0.5rem; padding-top: 1rem }
}

.parting { position: absolute; top: 50%; left: 50%; translate: -50% -50%; animation: appear 0.9s }

/* measure.stet measures this card, and aiming.stet fits the constellation left of it or above it. */
.meeting {
  position: absolute;
  top: 50%;
  right: 20px;
  width: 340px;
  max-height: calc(100% - 8rem);
  padding: 1.2rem;
  overflow: auto;
  translate: 0 -50%;
  animation: appear 1.4s;
}
.meeting h2 { margin-top: 0.3rem; font-size: 1.85rem }
.meeting dl { display: grid; grid-template-columns: 1fr 1fr; gap: 0.5rem }
.meeting dt { color: var(--dim); font-size: 0.85rem }
.meeting dd { margin: 0; font-size: 1.35rem; line-height: 1.15 }
.meeting footer { display: grid; grid-template-columns: 1fr 1fr; margin-top: 1rem }
.meeting button:last-child:nth-child(odd) { grid-column: span 2 }
.meeting button { padding-inline: 0.5rem }

/* The card stays below the sound button, or left of it where the window is too short for that. */
@media (orientation: portrait) {
  .meeting { inset: auto 0 10px; margin-inline: auto; max-width: calc(100% - 20px); max-height: calc(100% - 4rem - 10px); translate: none }
}
@media (orientation: landscape) and (max-height: 540px) {
  .meeting { right: 4rem; width: calc(360px - 4rem); max-height: calc(100% - 1rem); padding: 0.6rem 0.8rem; line-height: 1.25 }
  .meeting h2 { font-size: 1.5rem }
  .meeting dl, .meeting footer { gap: 0.35rem; margin-top: 0.5rem }
  .meeting dd { font-size: 1.2rem }
}

@keyframes appear { from { opacity: 0 } }
