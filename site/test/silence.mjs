#!/usr/bin/env node
// Records the built page as sound.mjs does, while it's muted or the browser interrupts its sound.
import assert from "node:assert/strict"
import { test } from "node:test"
import { assertBetween, dusk, record, silence, singersOn, upTheScale } from "./support/listening.mjs"

test("a muted page is silent until it's unmuted", async () => {
  const tape = await record(dusk(5, () => 100), async page => {
    await page.click("Mute")
    await page.click("mi")
    await page.wait(5)
    assert.notDeepEqual(await page.texts(".hummed"), [])
    await page.click("Mute")
    await page.wait(2)
  })

  assertBetween(0, tape.cut(0, 5).peak(), silence, "the muted peak")
  assertBetween(0.02, tape.cut(5).level(), 0.3, "the level afterward")
})

test("six sleepers aren't heard to hum when suspended sound comes back", async () => {
  const tape = await record(dusk(5, upTheScale), async page => {
    await page.click("Just listen")
    await page.suspendSound()
    await page.wait(60)
    assert.deepEqual(await page.texts(".tally"), ["Night 5 · 6 of 6 asleep"])
    await page.tapBackground()
    await page.wait(2)
  })

  assertBetween(0, tape.peak(), silence, "the peak")
})

test("whenever sound is suspended, nothing from that time is heard later", async () => {
  const stretches = []
  const tape = await record(dusk(5, upTheScale), async page => {
    await page.click("Just listen")

    // Sound is on for a beat and off for up to five seconds, until the crickets have finished.
    for (let round = 0, roundsSinceWon = 0; roundsSinceWon < 5; round += 1) {
      const start = await page.time()
      await page.wait(0.9)
      const isSung = (await singersOn(page)).length > 0
      await page.ringOut(2.4)
      await page.suspendSound()
      await page.wait(1 + round * 1.7 % 4)
      await page.tapBackground()
      stretches.push({ start, isSung, resumedAt: await page.time() })
      await page.ringOut(0.3)
      roundsSinceWon += (await page.texts(".goodnight")).length
    }
  })

  assert.ok(stretches.filter(stretch => stretch.isSung).length >= 5)
  for (const { start, isSung, resumedAt } of stretches) {
    const [before, afterward] = [tape.cut(start, resumedAt), tape.cut(resumedAt, resumedAt + 0.3)]
    if (isSung) assertBetween(0.02, before.peak(), 0.5, `the hum after ${start} s`)
    assertBetween(0, afterward.peak(), silence, `the peak at ${resumedAt} s`)
  }
})

// Listens until a chorus of at least four has been going for this many seconds.
async function listenIntoChorus(page, seconds) {
  await page.click("Just listen")
  await page.wait(2)
  while ((await singersOn(page)).length < 4) await page.wait(0.9)
  await page.wait(seconds)
}

test("a chorus that was cut off isn't heard when a tap brings sound back", async () => {
  let cutAt = 0
  const tape = await record(dusk(5, upTheScale), async page => {
    await listenIntoChorus(page, 0.1)
    await page.suspendSound()
    cutAt = await page.time()
    await page.wait(60)
    assert.deepEqual(await page.texts(".tally"), ["Night 5 · 6 of 6 asleep"])
    await page.tapBackground()
    await page.wait(2)
  })

  assertBetween(0.02, tape.cut(cutAt - 0.05, cutAt).level(), 0.5, "the level of the chorus")
  assertBetween(0, tape.cut(cutAt).peak(), silence, "the peak afterward")
})
