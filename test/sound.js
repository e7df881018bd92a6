// sound.py runs this in the page, before the page's own script. Its sound goes to a recording whose
// clock moves in step with the frames, so a slow machine hears just what a quick one does.
window.soundTests = (() => {
  const sampleRate = 24000;
  const frameSeconds = 0.2;
  const audio = new OfflineAudioContext(1, sampleRate * 90, sampleRate);
  window.AudioContext = function () { return audio; };

  let frames = 0, waiting = [], recording = null;
  window.requestAnimationFrame = (callback) => waiting.push(callback);

  const now = () => audio.currentTime;

  // When the page queued each note, whenever it was to sound.
  const queuedAt = [], start = OscillatorNode.prototype.start;
  OscillatorNode.prototype.start = function (when) {
    queuedAt.push(now());
    start.call(this, when);
  };

  const settle = () => new Promise((resolve) => setTimeout(resolve));

  async function wait(seconds) {
    for (let left = Math.round(seconds / frameSeconds); left > 0; left--) {
      frames += 1;
      const reached = audio.suspend(frames * frameSeconds);
      if (recording) audio.resume(); else recording = audio.startRendering();
      await reached;
      for (const callback of waiting.splice(0)) callback(frames * frameSeconds * 1000);
      await settle();
    }
  }

  // Ends the recording, and returns the checks of what's in it between two times.
  async function listen() {
    audio.resume();
    const samples = (await recording).getChannelData(0);
    const peak = (from, to) => samples
      .subarray(Math.ceil(from * sampleRate), Math.floor(to * sampleRate))
      .reduce((most, sample) => Math.max(most, Math.abs(sample)), 0);
    const expect = (word, holds) => (from, to) => {
      if (holds(peak(from, to))) return;
      const times = `from ${from.toFixed(2)} s to ${to.toFixed(2)} s`;
      throw new Error(`expected ${word} ${times}, and the peak was ${peak(from, to).toFixed(4)}`);
    };

    return {
      expectSilence: expect("silence", (level) => level === 0),
      expectSound: expect("sound", (level) => level > 0.01),
    };
  }

  const button = (label) => [...document.querySelectorAll("button")]
    .find((it) => (it.ariaLabel ?? it.textContent) === label);

  async function click(label) {
    button(label).click();
    await settle();
  }

  // A frame has a window of its own, so the page hears of its writes as it would another tab's.
  async function setSoundInOtherTab(isOn) {
    const other = document.head.appendChild(document.createElement("iframe"));
    other.contentWindow.localStorage.setItem("is_muted", JSON.stringify(!isOn));
    while (!button(isOn ? "Turn sound off" : "Turn sound on")) await settle();
    other.remove();
  }

  // This is twin.tests's gentle run. It returns as the lovers meet, which is when the gauges go.
  async function crossTheArch() {
    await click("Step onto the sky");
    await wait(5.6);
    for (const heading of [-0.28, -0.22, 0.3, 0.42, 0.62]) {
      const [clientX, clientY] = [400 + Math.cos(heading) * 290, 300 + Math.sin(heading) * 290];
      const move = { clientX, clientY, pointerType: "mouse", bubbles: true };
      document.querySelector("canvas").dispatchEvent(new PointerEvent("pointermove", move));
      await wait(2.2);
    }

    while (document.querySelector(".gauges")) await wait(frameSeconds);
  }

  function expectMeeting() {
    if (!button("Run again")) throw new Error("the lovers didn't meet");
  }

  const tests = {
    async "with the sound off, a whole night is silent"() {
      await click("Turn sound off");
      await crossTheArch();
      await wait(7);
      expectMeeting();
      (await listen()).expectSilence(0, now());
    },

    async "turning the sound off stops the meeting's tune, and turning it on doesn't bring it back"() {
      await crossTheArch();
      await wait(1);
      const off = now();
      await click("Turn sound off");
      await wait(1);
      await click("Turn sound on");
      await wait(6);
      expectMeeting();
      const again = now();
      await click("Run again");
      await wait(4);

      const { expectSilence, expectSound } = await listen();
      expectSound(off - 0.1, off);
      expectSilence(off + 0.1, again);
      expectSound(again, again + 4);
    },
  };

  // On the third night she runs, leaps, falls at a rift and loses her silk, with notes for each.
  async function switchAtRandom(seed) {
    const below = (limit) => (seed = (seed * 48271) % 2147483647) % limit;
    const setSound = (isOn) => below(2)
      ? click(isOn ? "Turn sound on" : "Turn sound off")
      : setSoundInOtherTab(isOn);

    async function play(frameCount) {
      for (let i = 0; i < frameCount; i++) {
        if (button("Try again")) await click("Try again");
        const press = new PointerEvent("pointerdown", { bubbles: true });
        if (below(15) === 0) button("Leap")?.dispatchEvent(press);
        await wait(frameSeconds);
      }
    }

    document.querySelector("#night-3").click();
    const spans = [];
    while (now() < 70) {
      await play(1 + below(12));
      const off = now();
      await setSound(false);
      await play(below(6));
      spans.push({ off, on: now() });
      await setSound(true);
    }

    await play(20);
    const { expectSilence, expectSound } = await listen();
    let restarts = 0;
    for (const [i, { off, on }] of spans.entries()) {
      const nextNote = queuedAt.find((time) => time > on) ?? now();
      expectSilence(off + 0.1, nextNote);
      if (nextNote < (spans[i + 1]?.off ?? now())) {
        expectSound(nextNote, nextNote + 0.1);
        restarts += 1;
      }
    }

    if (restarts < 10) throw new Error(`the sound only came back ${restarts} times`);
  }

  for (const seed of [1, 2, 3]) {
    const name = "wherever the sound is turned off, it's silent until it's on and has a new note";
    tests[`${name} (seed ${seed})`] = () => switchAtRandom(seed);
  }

  // Returns what went wrong, or null.
  async function run(name) {
    while (!button("Step onto the sky")) await settle();
    await wait(1);
    return tests[name]().then(() => null, (error) => error.message);
  }

  return { names: Object.keys(tests), run };
})();
