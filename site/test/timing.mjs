#!/usr/bin/env node
// Records the built page as sound.mjs does, on a device that's slow or that stalls.
import assert from "node:assert/strict"
import { test } from "node:test"
import { dusk, record } from "./support/listening.mjs"

const lullaby = ["mi", "sol", "mi", "re", "do"]

const isWon = async page => (await page.texts(".goodnight")).length > 0
const isRushed = async page => (await page.texts(".bedside p"))[0].startsWith("Slower!")

// The page only gets to run at the end of each `lag` seconds.
async function lagFor(page, seconds, lag) {
  for (let turn = 0; turn < Math.round(seconds / lag); turn += 1) {
    await page.stall(lag)
    await page.recover()
  }
}

// Plays the tune's next key, unless only other keys have a star, and then the lowest of those.
async function followFirstNight(lag) {
  let goodnight = ""
  await record(dusk(1), async page => {
    for (let at = 0; !await isWon(page);) {
      const next = lullaby[at % 5], starred = await page.texts(".key:has(.spark) .syllable")
      const note = starred.length === 0 || starred.includes(next) ? next : starred[0]
      if (note === next) at += 1
      await page.click(note)
      assert.ok(!await isRushed(page), `the note at ${await page.time()} s was rushed`)
      await lagFor(page, 1, lag)
    }

    [goodnight] = await page.texts(".goodnight p")
  })

  return goodnight
}

for (const lag of [0.1, 0.2, 0.5]) {
  test(`a note a second wins night 1 in real time, if the page runs every ${lag} s`, async () => {
    assert.equal(await followFirstNight(lag), "It took 0:52, and you played 53 notes.")
  })
}

test("two notes a fifth of a second apart are rushed on a slow device too", async () => {
  await record(dusk(1), async page => {
    await page.click("mi")
    await lagFor(page, 1, 0.5)
    await page.click("sol")
    await page.stall(0.4)
    await page.pressLate("mi", 0.2)
    assert.ok(await isRushed(page))
  })
})
