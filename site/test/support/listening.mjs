// What the tests of the sound share. Importing it starts a browser, which stops when they end.
import assert from "node:assert/strict"
import { after } from "node:test"
import { startBrowser } from "./chromium.mjs"
import { Clip } from "./clip.mjs"

export const browser = await startBrowser(process.env.SITE)
after(() => browser.stop())

// Worked out from concert A, and not taken from the page: C, D, E, G and A above middle C.
const semitonesFromA = { do: -9, re: -7, mi: -5, sol: -2, la: 0 }
export const hertzOf = note => 440 * 2 ** (semitonesFromA[note] / 12)
export const notes = Object.keys(semitonesFromA)
export const litter = ["moss", "pip", "clover", "thimble", "bramble", "wren"]

// Pip, Thimble and Wren have the high voices.
export const octaveOf = { moss: 1, pip: 2, clover: 1, thimble: 2, bramble: 1, wren: 2 }

// This is 80 dB below the most that a loudspeaker takes.
export const silence = 0.0001

// Dusk on this night, when `strength` says how well each youngster knows each step, from 0 to 100.
export function dusk(night, strength = () => 0) {
  const strengths = who => notes.map(from => notes.map(to => strength(who, from, to)))
  return {
    nights: Array(night - 1).fill({ seconds: 60, notes_played: 60, notes_carried: 0 }),
    memories: litter.map(who => ({ strengths: strengths(who) })),
  }
}

export function record(diary, perform) {
  return browser.withPage(diary, async page => {
    await perform(page)
    return Clip.decode(await page.finish())
  })
}

export function assertBetween(low, value, high, what) {
  assert.ok(low <= value && value <= high, `${what} is ${value}, and not from ${low} to ${high}`)
}

export function assertPitch(clip, hertz, what) {
  assertBetween(-15, 1200 * Math.log2(clip.pitch() / hertz), 15, `in cents, the error of ${what}`)
}

// The note that each singer is shown to be humming, as pairs such as ["pip", "do"].
export async function singersOn(page) {
  const shown = await Promise.all(litter.map(who => page.texts(`#${who} .hummed`)))
  return litter.flatMap((who, place) => shown[place].map(text => [who, text.replace("♪ ", "")]))
}

// They half remember the other steps, or they'd have no surprise to sing to the curious.
export const upTheScale = (_, from, to) => to === notes[(notes.indexOf(from) + 1) % 5] ? 100 : 10
