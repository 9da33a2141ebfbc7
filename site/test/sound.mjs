#!/usr/bin/env node
// Plays the built page in Chromium, records what reaches the loudspeaker, and measures it.
import assert from "node:assert/strict"
import { after, test } from "node:test"
import { startBrowser } from "./support/chromium.mjs"
import { Clip } from "./support/clip.mjs"

const browser = await startBrowser(process.env.SITE)
after(() => browser.stop())

// Worked out from concert A, and not taken from the page: C, D, E, G and A above middle C.
const semitonesFromA = { do: -9, re: -7, mi: -5, sol: -2, la: 0 }
const hertzOf = note => 440 * 2 ** (semitonesFromA[note] / 12)
const notes = Object.keys(semitonesFromA)
const litter = ["moss", "pip", "clover", "thimble", "bramble", "wren"]

// This is 80 dB below the most that a loudspeaker takes.
const silence = 0.0001

// Dusk on this night, when each youngster expects the steps that `expects` says, and no others.
function dusk(night, expects = () => false) {
  const strengths = who => notes.map(from => notes.map(to => expects(who, from, to) ? 100 : 0))
  return {
    nights: Array(night - 1).fill({ seconds: 60, notes_played: 60, notes_carried: 0 }),
    memories: litter.map(who => ({ strengths: strengths(who) })),
  }
}

function record(diary, perform) {
  return browser.withPage(diary, async page => {
    await perform(page)
    return Clip.decode(await page.finish())
  })
}

function assertBetween(low, value, high, what) {
  assert.ok(low <= value && value <= high, `${what} is ${value}, and not from ${low} to ${high}`)
}

function assertPitch(clip, hertz, what) {
  assertBetween(-15, 1200 * Math.log2(clip.pitch() / hertz), 15, `in cents, the error of ${what}`)
}

test("each key chimes at once, at its own pitch, and dies away", async () => {
  const tape = await record(dusk(1), async page => {
    for (const note of notes) {
      await page.click(note)
      await page.wait(4)
    }
  })

  for (const [place, note] of notes.entries()) {
    const chime = tape.cut(place * 4)
    assertBetween(0.05, chime.cut(0, 0.1).level(), 0.3, `the level of ${note}`)
    assertPitch(chime.cut(0, 0.3), hertzOf(note), note)
    assertBetween(0, chime.cut(1, 1.5).level(), 0.01, `the level of ${note} after a second`)
    assertBetween(0, chime.cut(3, 4).peak(), silence, `what's left of ${note}`)
  }
})

test("a muted page is silent until it's unmuted", async () => {
  const tape = await record(dusk(5, () => true), async page => {
    await page.click("Mute")
    await page.click("mi")
    await page.wait(5)
    assert.notDeepEqual(await page.texts(".hummed"), [])
    await page.click("Mute")
    await page.wait(2)
  })

  assertBetween(0, tape.cut(0, 5).peak(), silence, "the muted peak")
  assertBetween(0.02, tape.cut(5).level(), 0.3, "the level afterward")
})

test("hammering every key doesn't overload the loudspeaker", async () => {
  const tape = await record(dusk(1), async page => {
    for (let round = 0; round < 20; round += 1) {
      for (const note of notes) await page.click(note)
      await page.wait(0.1)
    }
  })

  assertBetween(0.3, tape.peak(), 1, "the peak")
})
