#!/usr/bin/env node
// Plays the built page on the real clock, with a slowed processor and with stalls. It takes about
// four minutes, and wants an idle machine:
//
//     stet build && SITE=site/tmp/site site/slow/real_time.mjs
import assert from "node:assert/strict"
import { test } from "node:test"
import { setTimeout as sleep } from "node:timers/promises"
import { assertBetween, browser, dusk, upTheScale } from "../test/support/listening.mjs"
import { follower, lullaby } from "../test/support/playing.mjs"

// This runs in the page, and adds to probe.js. It notes each rushed note, the win, and any voice
// that's still sounding once its singer is shown asleep.
function watch() {
  const { all, voices } = probe
  const seen = { rushed: 0, wonAt: null, sleepersHeard: 0 }
  new MutationObserver(() => {
    if (all(".is-hurried").length > 0) seen.rushed += 1
    if (all(".goodnight").length > 0) seen.wonAt ??= Date.now()
    seen.sleepersHeard += voices.filter(({ context, end, nest }) =>
      context.currentTime < end && all(".bed")[nest].querySelector(".zzz")).length
  }).observe(document, { childList: true, subtree: true })

  Object.assign(probe, {
    seen: () => ({ ...seen, hums: voices.map(voice => voice.begunAt) }),

    middleOf(selector) {
      const { x, y, width, height } = all(selector)[0].getBoundingClientRect()
      return { x: x + width / 2, y: y + height / 2 }
    },

    stall(seconds) {
      const end = performance.now() + seconds * 1000
      while (performance.now() < end);
    },
  })
}

// `tap` doesn't wait for the page, as a finger wouldn't.
function onPhone(diary, slowdown, use) {
  return browser.withPage(diary, async (page, send) => {
    const screen = { width: 390, height: 844, deviceScaleFactor: 1, mobile: true }
    await send("Emulation.setDeviceMetricsOverride", screen)
    await send("Emulation.setTouchEmulationEnabled", { enabled: true })
    const places = { listen: diary.nights.length >= 4 && await page.middleOf(".bedside button") }
    for (const note of lullaby) places[note] = await page.middleOf(`.key.note-${note}`)
    await send("Emulation.setCPUThrottlingRate", { rate: slowdown })
    const touch = (type, touchPoints) => send("Input.dispatchTouchEvent", { type, touchPoints })
    const tap = name => Promise.all([touch("touchStart", [places[name]]), touch("touchEnd", [])])
    await use(page, tap)
  }, `(${watch})()`)
}

// Gives the goodnight, having checked its time against the real one.
async function goodnight(page, beganAt) {
  const [text] = await page.texts(".goodnight p"), { wonAt } = await page.seen()
  const [, minutes, seconds] = text.match(/(\d+):(\d+)/).map(Number)
  assertBetween(-3, minutes * 60 + seconds - (wonAt - beganAt) / 1000, 3, "the error in the time")
  return text
}

function assertHeardFairly({ hums, sleepersHeard }) {
  assert.equal(sleepersHeard, 0)

  // The voices of one note are all begun in the same turn.
  const starts = hums.filter((at, place) => place === 0 || at - hums[place - 1] > 200)
  for (const [place, at] of starts.slice(1).entries()) {
    assertBetween(500, at - starts[place], Infinity, "the gap between two notes")
  }

  return starts.length
}

for (const slowdown of [4, 10]) {
  test(`slowed ${slowdown} times, a note a second wins night 1 in real time`, () =>
    onPhone(dusk(1), slowdown, async (page, tap) => {
      const beganAt = Date.now(), nextKey = follower(page, lullaby)
      for (let played = 0; !(await page.seen()).wonAt; played += 1) {
        const note = await nextKey()
        await sleep(beganAt + played * 1000 - Date.now())
        await tap(note)
        await sleep(200)
      }

      assert.equal((await page.seen()).rushed, 0)
      assert.match(await goodnight(page, beganAt), /played 5[2-4] notes/)
    }))

  test(`slowed ${slowdown} times, two notes a fifth of a second apart are rushed`, () =>
    onPhone(dusk(1), slowdown, async (page, tap) => {
      await tap("mi")
      await sleep(1000)
      await Promise.all([tap("sol"), sleep(200).then(() => tap("mi"))])
      assert.match((await page.texts(".bedside p"))[0], /^Slower!/)
    }))
}

test("slowed ten times, a night of Just listen keeps real time, and all of it is heard", () =>
  onPhone(dusk(5, upTheScale), 10, async (page, tap) => {
    const beganAt = Date.now()
    await tap("listen")
    while (!(await page.seen()).wonAt) await sleep(1000)
    const heard = assertHeardFairly(await page.seen())
    assert.match(await goodnight(page, beganAt), new RegExp(`hummed all ${heard} notes`))
  }))

test("notes that wait out a stall together aren't rushed", () =>
  onPhone(dusk(1), 1, async (page, tap) => {
    await tap("mi")
    for (const seconds of [1.9, 5]) {
      const taps = [page.stall(seconds)]
      for (let at = 0.6; at < seconds; at += 0.6) taps.push(sleep(at * 1000).then(() => tap("re")))
      await Promise.all(taps)
      await sleep(600)
    }

    assert.equal((await page.seen()).rushed, 0)
  }))

test("stalls of five seconds hurry no hum, and let no sleeper be heard", () =>
  onPhone(dusk(5, upTheScale), 1, async (page, tap) => {
    await tap("listen")
    for (let stalls = 0; !(await page.seen()).wonAt; stalls += 1) {
      await sleep(3000 + stalls * 130)
      await page.stall(5)
    }

    assertBetween(10, assertHeardFairly(await page.seen()), Infinity, "the count of notes")
  }))
