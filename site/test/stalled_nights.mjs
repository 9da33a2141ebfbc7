#!/usr/bin/env node
// Records nights with and without stalls, and checks that they go the same way and that no sleeper
// is heard. For whether a note that's held up is rushed, see late_presses.mjs.
import assert from "node:assert/strict"
import { test } from "node:test"
import {
  assertBetween, dusk, litter, notes, record, silence, upTheScale,
} from "./support/listening.mjs"
import { isWon } from "./support/playing.mjs"

// Gives a function that picks one of its arguments, in a way that the seed repeats.
function picker(seed) {
  let state = seed
  return (...choices) => {
    state = (Math.imul(state, 1664525) + 1013904223) >>> 0
    return choices[Math.floor(state / 2 ** 32 * choices.length)]
  }
}

// From here on, a moment is a count of the tenths of a second since the night began.
const lastMoment = 450

// The key that's pressed at each moment: mostly up the scale, at any pace, with some lifted hands.
function drawPlaying(pick) {
  const playing = new Map()
  for (let moment = 0; moment < lastMoment; moment += pick(2, 4, 5, 9, 9, 9, 9, 10, 10, 25, 70)) {
    playing.set(moment, notes[(playing.size + pick(0, 0, 0, 0, 0, 2)) % 5])
  }

  return playing
}

// The moments at which the page can't run. It's never stalled for more than two seconds.
function drawStalls(pick, playing) {
  const stalled = new Set()
  for (let moment = 0; moment < lastMoment; moment += pick(1, 1, 1, 2, 5, 12)) {
    // A rushed note is let off if a stall keeps it half a second from the one before.
    if ([moment - 1, moment - 2].some(at => playing.has(at) && playing.has(at + 2))) continue
    for (let left = pick(1, 2, 3, 4, 6, 8, 13, 19); left > 0; left -= 1) stalled.add(moment++)
  }

  return stalled
}

// Gives what's shown at each moment when the page can run, and each hum that's heard. With no
// playing, it's a night of Just listen.
async function perform(diary, playing, stalled, until = lastMoment) {
  const shown = new Map()
  let hums = []
  await record(diary, async page => {
    const queued = []
    if (playing.size === 0) await page.click("Just listen")
    for (let moment = 0; moment <= until && !await isWon(page); moment += 1) {
      if (moment > 0) await page.stall(0.1)
      if (playing.has(moment)) queued.push(moment)
      if (stalled.has(moment)) continue

      // As in a browser, the presses that have been waiting come before the timers.
      for (const at of queued.splice(0)) await page.pressLate(playing.get(at), (moment - at) / 10)
      await page.recover()
      shown.set(moment, await page.burrow())
    }

    // The tape begins when the first press reaches the page.
    const tapeStart = playing.size === 0 ? 0 : Math.min(...shown.keys())
    const momentOf = seconds => tapeStart + Math.round(seconds * 1000) / 100
    hums = (await page.hums())
      .map(({ nest, start, end }) => ({ nest, start: momentOf(start), end: momentOf(end) }))
  })

  return { shown, hums }
}

function assertNoSleeperHeard({ shown, hums }) {
  for (const { nest, start, end } of hums) {
    for (let moment = Math.floor(start); moment < end; moment += 1) {
      assert.ok(!shown.get(moment)?.areAsleep[nest], `${litter[nest]} hums asleep at ${moment}`)
    }
  }
}

// The voices of one note begin within 0.07 s of each other, and none of them begins twice.
function assertUnhurried({ hums }) {
  for (const [place, one] of hums.entries()) {
    for (const other of hums.slice(0, place)) {
      const gap = Math.abs(one.start - other.start)
      assert.ok(gap >= 5 || (gap < 0.71 && one.nest !== other.nest), `hurried at ${one.start}`)
    }
  }
}

for (const [seed, night, isHandsOff] of [[1, 1], [2, 2], [3, 4], [4, 5], [5, 5], [6, 5, true]]) {
  test(`drawn night ${seed} goes the same way with stalls, and no sleeper is heard`, async () => {
    const pick = picker(seed), diary = dusk(night, upTheScale)
    const playing = isHandsOff ? new Map() : drawPlaying(pick)
    const fast = await perform(diary, playing, new Set())
    const slow = await perform(diary, playing, drawStalls(pick, playing))
    for (const [moment, burrow] of slow.shown) {
      const expected = fast.shown.get(moment) ?? [...fast.shown.values()].at(-1)
      assert.deepEqual(burrow, expected, `the burrow differs at ${moment}`)
    }

    assertNoSleeperHeard(slow)
    if (isHandsOff) assertUnhurried(slow)

    // Each hum is heard unless the page was stalled for the three moments after its time.
    const canRun = start => [0, 1, 2, 3].some(late => slow.shown.has(Math.floor(start) + late))
    const ends = hums => hums.map(({ nest, end }) => `${litter[nest]} until ${end}`)
    assert.deepEqual(ends(slow.hums), ends(fast.hums.filter(hum => canRun(hum.start))))
  })
}

test("a night with stalls of 5 s is won, with no hum hurried and no sleeper heard", async () => {
  // They begin at each moment of a beat in turn.
  const stalled = new Set()
  for (let start = 25; start < 1000; start += 91) {
    for (let moment = start; moment < start + 50; moment += 1) stalled.add(moment)
  }

  const night = await perform(dusk(5, upTheScale), new Map(), stalled, 1100)
  assert.ok([...night.shown.values()].at(-1).areAsleep.every(Boolean))
  assertBetween(30, night.hums.length, Infinity, "the count of hums")
  assertUnhurried(night)
  assertNoSleeperHeard(night)
})

test("the last singer isn't heard asleep when the whole device freezes in its hum", async () => {
  const { hums } = await perform(dusk(5, upTheScale), new Map(), new Set(), 1000)
  for (const wake of [page => page.pressLate("mi", 0), page => page.recover()]) {
    let cutAt = 0
    const tape = await record(dusk(5, upTheScale), async page => {
      await page.click("Just listen")
      await page.wait(hums.at(-1).end / 10 - 0.6)
      await page.stallSound()
      await page.stall(1.5)
      await page.restoreSound()
      await wake(page)
      assert.ok(await isWon(page))
      cutAt = await page.time()
      await page.ringOut(1)
      assert.equal(await page.nightsSaved(), 5)
    })

    assertBetween(0.01, tape.cut(cutAt - 0.05, cutAt).peak(), 0.5, "the peak before")
    assertBetween(0, tape.cut(cutAt).peak(), silence, "the peak afterward")
  }
})

test("a stall before a dialog counts, but not the dialog, or a stall past 2 s", async () => {
  const [plain, stalled] = [[], []]
  await record(dusk(5, upTheScale), async page => {
    await page.click("Just listen")
    for (const seconds of [1.5, 1, 2.1]) {
      await page.wait(seconds)
      plain.push(await page.burrow())
    }
  })

  await record(dusk(5, upTheScale), async page => {
    await page.click("Just listen")
    await page.stall(1.5)
    await page.click("Diary")
    await page.stall(3)
    await page.click("Close")
    stalled.push(await page.burrow())
    await page.wait(1)
    stalled.push(await page.burrow())

    // The stall is counted from the next tick, which is a tenth of a second off.
    await page.stall(30)
    await page.recover()
    stalled.push(await page.burrow())
  })

  assert.deepEqual(stalled, plain)
})

test("a stall of 5 s doesn't end the phrase, though 5 s of silence does", async () => {
  for (const [pause, due, arrows] of [["stall", "mi", 1], ["wait", "do", 0]]) {
    await record(dusk(1), async page => {
      await page.chooseSong("Over the Hill")
      await page.click("do")
      await page[pause](5)
      await page.click("re")
      assert.deepEqual(await page.texts(".key:has(.due) .syllable"), [due])
      await page.click("About Pip")
      for (const selector of [".arrow", "#step-do-to-re"]) {
        assert.equal((await page.texts(selector)).length, arrows)
      }
    })
  }
})
