// Runs in the page, before its own script. A test's `page.texts(…)` calls `probe.texts(…)` here,
// and likewise for any other method. A test that needs more adds its own, as recorder.js does.
globalThis.probe = (() => {
  // This stays on the real clock, even once recorder.js has swapped the page's.
  const realTimeout = setTimeout.bind(globalThis)
  const settle = () => new Promise(resolve => realTimeout(resolve))
  const all = selector => [...document.querySelectorAll(selector)]

  // Those in the open dialog, if there is one.
  const buttons = () => all(document.querySelector("dialog") ? "dialog button" : "button")
  const labelOf = button => button.ariaLabel ?? button.textContent
  const buttonNamed = label => buttons().find(button => labelOf(button) === label)

  // Each voice that has been begun. `begunAt` is by the page's clock, and `start` and `end` are by
  // that of its `context`. Only a voice has a waveform of its own, which tells it from a chime.
  const voices = []
  globalThis.OscillatorNode = class extends OscillatorNode {
    constructor(context, options) {
      super(context, options)
      if (options.periodicWave) voices.push(this.voice = { context, begunAt: performance.now() })
    }

    start(time) {
      if (this.voice) this.voice.start = Math.max(time, this.context.currentTime)
      super.start(time)
    }

    stop(time) {
      if (this.voice) this.voice.end = time
      super.stop(time)
    }
  }

  // A singer is known by its place in the stereo, which the page sets just after making its voice.
  // The nests, from 0 to 5, are evenly spread on both sides of the middle.
  const middleNest = 2.5, panBetweenNests = 0.28
  globalThis.StereoPannerNode = class extends StereoPannerNode {
    constructor(context, options) {
      super(context, options)
      voices.at(-1).nest = Math.round(middleNest + options.pan / panBetweenNests)
    }
  }

  return {
    // These are for other code in the page.
    settle, all, buttons, labelOf, buttonNamed, voices,

    async untilDrawn() {
      for (let tries = 0; !document.querySelector(".keys"); tries += 1) {
        if (tries > 10_000) throw new Error("the page wasn't drawn")
        await settle()
      }
    },

    async click(label) {
      buttonNamed(label).click()
      await settle()
    },

    async chooseSong(name) {
      await this.click("Songbook")
      all(".song label").find(label => label.textContent === name).click()
      await this.click("Close")
    },

    texts: selector => all(selector).map(found => found.textContent),
    attribute: (selector, name) => document.querySelector(selector).getAttribute(name),
    hums: () => voices.map(({ nest, begunAt, start, end }) => ({ nest, begunAt, start, end })),
  }
})()
