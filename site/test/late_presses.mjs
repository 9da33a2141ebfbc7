#!/usr/bin/env node
// Presses keys that a slow or stalled page only hears of later, and checks when each note counts
// and whether it's rushed. For what a stall does to the rest of a night, see stalled_nights.mjs.
import assert from "node:assert/strict"
import { test } from "node:test"
import { dusk, record } from "./support/listening.mjs"
import { follower, isWon, lullaby } from "./support/playing.mjs"

const isRushed = async page => (await page.texts(".bedside p"))[0].startsWith("Slower!")

// The page only gets to run at the end of each `lag` seconds.
async function lagFor(page, seconds, lag) {
  for (let turn = 0; turn < Math.round(seconds / lag); turn += 1) {
    await page.stall(lag)
    await page.recover()
  }
}

async function followFirstNight(lag) {
  let goodnight = ""
  await record(dusk(1), async page => {
    const nextKey = follower(page, lullaby)
    while (!await isWon(page)) {
      await page.click(await nextKey())
      assert.ok(!await isRushed(page), `the note at ${await page.time()} s was rushed`)
      await lagFor(page, 1, lag)
    }

    [goodnight] = await page.texts(".goodnight p")
  })

  return goodnight
}

for (const lag of [0.1, 0.2, 0.5]) {
  test(`a note a second wins night 1 in real time, if the page runs every ${lag} s`, async () => {
    assert.equal(await followFirstNight(lag), "It took 0:52, and you played 53 notes.")
  })
}

test("two notes a fifth of a second apart are rushed on a slow device too", async () => {
  await record(dusk(1), async page => {
    await page.click("mi")
    await lagFor(page, 1, 0.5)
    await page.click("sol")
    await page.stall(0.4)
    await page.pressLate("mi", 0.2)
    assert.ok(await isRushed(page))
  })
})

test("notes that reach the page 0.5 s apart aren't rushed, whenever they were pressed", async () => {
  await record(dusk(1), async page => {
    for (const seconds of [0.5, 0.6, 1, 2.1, 5]) {
      for (const sooner of [0, 0.2, seconds - 0.1]) {
        await page.stall(seconds)
        await page.pressLate("mi", sooner)
        assert.ok(!await isRushed(page), `${seconds} s apart, and pressed ${sooner} s sooner`)
      }
    }
  })
})

test("notes pressed 0.5 s apart aren't rushed, even if the timers get in first", async () => {
  await record(dusk(1), async page => {
    await page.click("mi")
    await page.stall(1.8)
    await page.recover()
    for (const sooner of [1.3, 0.8, 0.3]) {
      await page.pressLate("sol", sooner)
      assert.ok(!await isRushed(page), `the note that was pressed ${sooner} s ago`)
    }

    await page.pressLate("sol", 0.1)
    assert.ok(await isRushed(page))
  })
})
