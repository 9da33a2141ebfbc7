// Runs in the page, and adds to probe.js. It swaps the loudspeaker for a tape, and the clock for
// one that only moves in step with that tape. So what's recorded is what Chromium would have
// played, and it's the same however slow the machine is.
Object.assign(probe, (() => {
  const { all, buttonNamed, settle } = probe

  // At this rate, a step is a whole number of the blocks that Web Audio works in.
  const sampleRate = 32000, stepMs = 100, tapeSeconds = 120

  const timers = new Map(), startDate = Date.now()
  let nowMs = 0, lastTimer = 0
  performance.now = () => nowMs
  Date.now = () => startDate + nowMs
  Object.defineProperty(Event.prototype, "timeStamp", { get() { return this.pressedMs ?? nowMs } })
  globalThis.clearTimeout = id => timers.delete(id)
  globalThis.setTimeout = (run, ms = 0) => {
    timers.set(++lastTimer, { run, runAtMs: nowMs + ms })
    return lastTimer
  }

  // As in the strictest browsers, there's no sound until the page asks for it to resume.
  let tape = null, isResumed = false, mayResume = true, isStalled = false
  let rendering = null, tapeMs = 0
  globalThis.AudioContext = class extends OfflineAudioContext {
    constructor() {
      if (tape) throw new Error("the page made a second AudioContext")
      super(2, tapeSeconds * sampleRate, sampleRate)
      tape = this
    }

    get state() { return isResumed ? "running" : "suspended" }
    async resume() { isResumed ||= mayResume }
  }

  function roll() {
    if (rendering) OfflineAudioContext.prototype.resume.call(tape)
    else rendering = tape.startRendering()
  }

  // The tape stands still while sound is suspended, as the browser's own audio clock does.
  async function recordStep() {
    if (!isResumed || isStalled) return
    tapeMs += stepMs
    if (tapeMs >= tapeSeconds * 1000) throw new Error("the tape has run out")
    const paused = tape.suspend(tapeMs / 1000)
    roll()
    await paused
  }

  async function runTimers() {
    const inOrder = [...timers].sort(([, one], [, other]) => one.runAtMs - other.runAtMs)
    for (const [id, timer] of inOrder) {
      if (timer.runAtMs <= nowMs && timers.delete(id)) timer.run()
    }

    await settle()
  }

  function toBase64(samples) {
    return new Promise(resolve => {
      const reader = new FileReader()
      reader.onload = () => resolve(reader.result.split(",")[1])
      reader.readAsDataURL(new Blob([samples]))
    })
  }

  return {
    // A key plays as the finger lands, but the browser only allows sound once it's lifted.
    async touch(label) {
      for (const type of ["pointerdown", "pointerup"]) {
        mayResume = type === "pointerup"
        buttonNamed(label).dispatchEvent(new PointerEvent(type, { bubbles: true }))
        await settle()
      }
    },

    // A key that was pressed a while ago only reaches the page now.
    async pressLate(label, seconds) {
      const press = new PointerEvent("pointerdown", { bubbles: true })
      press.pressedMs = nowMs - Math.round(seconds * 1000)
      buttonNamed(label).dispatchEvent(press)
      await settle()
    },

    // A browser suspends sound for a phone call, or if it doesn't count a touch as a press.
    suspendSound() { isResumed = false },

    // It may also be slow to start, and then there's no sound until `restoreSound`.
    holdSoundBack() { mayResume = false },

    // It tells the page some time after that, and may bring sound back without being asked.
    async announceSuspension() {
      tape.dispatchEvent(new Event("statechange"))
      await settle()
    },

    // The audio clock can also stand still while the browser says that it's running.
    stallSound() { isStalled = true },

    restoreSound() { [isResumed, isStalled] = [true, false] },

    // Taps the page where there's no button, which has it ask for sound again.
    async tapBackground() {
      document.querySelector("h1").dispatchEvent(new PointerEvent("pointerup", { bubbles: true }))
      await settle()
    },

    async muteInAnotherTab() {
      localStorage.muted = "true"
      const change = { key: "muted", newValue: "true", storageArea: localStorage }
      dispatchEvent(new StorageEvent("storage", change))
      await settle()
    },

    // What the page shows of the night.
    burrow() {
      return {
        words: this.texts(".mood, .murmurs, .bead, .bedside"),
        meters: all(".meter").map(meter => meter.ariaValueNow),
        areAsleep: all(".bed").map(bed => bed.querySelector(".zzz") !== null),
      }
    },

    nightsSaved: () => JSON.parse(localStorage.diary).nights.length,

    // The seconds of tape so far.
    time: () => tapeMs / 1000,

    async wait(seconds) {
      for (let step = 0; step < Math.round(seconds * 1000 / stepMs); step += 1) {
        await recordStep()
        nowMs += stepMs
        await runTimers()
      }
    },

    // Time passes, but the page is too busy to run. Its timers wait for `recover` or `wait`.
    async stall(seconds) {
      await this.ringOut(seconds)
      nowMs += Math.round(seconds * 1000)
    },

    recover: runTimers,

    // Goes on recording while the page's clock stands still, so that no new note begins.
    async ringOut(seconds) {
      for (let step = 0; step < Math.round(seconds * 1000 / stepMs); step += 1) await recordStep()
    },

    // Ends the recording, and gives the two channels.
    async finish() {
      const length = tapeMs * sampleRate / 1000
      if (isResumed) roll()
      const buffer = await rendering
      const channels = [0, 1].map(channel =>
        buffer?.getChannelData(channel).slice(0, length) ?? new Float32Array(length))
      return { sampleRate, channels: await Promise.all(channels.map(toBase64)) }
    },
  }
})())
