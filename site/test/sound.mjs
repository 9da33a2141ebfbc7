#!/usr/bin/env node
// Plays the built page in Chromium, records what reaches the loudspeaker, and measures it.
import assert from "node:assert/strict"
import { test } from "node:test"
import {
  assertBetween, assertPitch, dusk, hertzOf, litter, notes, octaveOf, record, silence, singersOn,
  upTheScale,
} from "./support/listening.mjs"
import { isWon } from "./support/playing.mjs"

test("each key chimes at once, at its own pitch, and dies away", async () => {
  const tape = await record(dusk(1), async page => {
    for (const note of notes) {
      await page.click(note)
      await page.wait(4)
    }
  })

  for (const [place, note] of notes.entries()) {
    const chime = tape.cut(place * 4)
    assertBetween(0.05, chime.cut(0, 0.1).level(), 0.3, `the level of ${note}`)
    assertPitch(chime.cut(0, 0.3), hertzOf(note), note)
    assertBetween(0, chime.cut(1, 1.5).level(), 0.01, `the level of ${note} after a second`)
    assertBetween(0, chime.cut(3, 4).peak(), silence, `what's left of ${note}`)
  }
})

test("Listen plays a song's notes at their pitches, as the page's first sound", async () => {
  const tape = await record(dusk(1), async page => {
    await page.click("Songbook")
    await page.click("Listen to Over the Hill")
    await page.wait(11)
  })

  for (const [place, note] of "do re mi sol la sol mi re".split(" ").entries()) {
    const chime = tape.cut(place * 0.9, place * 0.9 + 0.3)
    assertBetween(0.03, chime.level(), 0.3, `the level of note ${place + 1}`)
    assertPitch(chime, hertzOf(note), `note ${place + 1}`)
  }

  assertBetween(0, tape.cut(10).peak(), silence, "the peak once the song is over")
})

test("hammering every key doesn't overload the loudspeaker", async () => {
  const tape = await record(dusk(1), async page => {
    for (let round = 0; round < 20; round += 1) {
      for (const note of notes) await page.click(note)
      await page.wait(0.1)
    }
  })

  assertBetween(0.3, tape.peak(), 1, "the peak")
})

// This takes each step between two different notes just once, so a stranger is slow to join in.
const everyStep = [..."01234024130314204321"].map(place => notes[place])

// Soothes a youngster who expects any step but a repeat. It ends half a second after a note.
async function makeDrowsy(page, who) {
  let at = 0
  do {
    const isFidgeting = (await page.texts(`#${who} .mood`))[0] === "fidgeting"
    if (!isFidgeting) at += 1
    await page.click(everyStep[at % everyStep.length])
    await page.wait(0.5)
  } while (await page.attribute(`#${who} .meter`, "aria-valuenow") < 45)
}

for (const who of litter) {
  test(`${who} hums the note that's shown, and stops before there's time to drop off`, async () => {
    const solos = []
    const onlyOneKnows = dusk(5, (one, from, to) => one === who && from !== to ? 100 : 0)
    const tape = await record(onlyOneKnows, async page => {
      await makeDrowsy(page, who)
      await page.ringOut(3)

      // They take up the tune two seconds after the player's last note, at a note every 0.9 s.
      await page.wait(1.5)
      for (let sung = 0; sung < 10; sung += 1) {
        const [first, second] = await singersOn(page)
        if (first?.[0] === who && !second) solos.push({ note: first[1], start: await page.time() })
        await page.ringOut(1.7)
        await page.wait(0.9)
      }
    })

    assertBetween(3, new Set(solos.map(solo => solo.note)).size, 5, "the count of notes sung alone")
    for (const { note, start } of solos) {
      const hum = tape.cut(start), held = hum.cut(0.2, 0.6)
      assertBetween(0.02, held.level(), 0.2, `the level of ${note}`)
      assertPitch(held, hertzOf(note) * octaveOf[who], note)

      // A singer can be asleep 0.8 s after its note began, and by then there's only the echo.
      assertBetween(0, hum.cut(0.81, 0.9).level() / held.level(), 0.2, `the share of ${note} left`)
      assertBetween(0, hum.cut(2.3, 2.5).peak(), silence, `what's left of the echo of ${note}`)
    }
  })
}

test("a night that they sing alone is in tune, and ends in silence and crickets", async () => {
  const sung = []
  let wonAt = 0
  const tape = await record(dusk(5, upTheScale), async page => {
    await page.click("Just listen")
    await page.wait(2)
    while (!await isWon(page)) {
      const singers = await singersOn(page)
      if (singers.length > 0) sung.push({ singers, start: await page.time() })
      for (let tick = 0; tick < 9 && wonAt === 0; tick += 1) {
        await page.wait(0.1)
        if (await isWon(page)) wonAt = await page.time()
      }
    }

    await page.wait(12)
  })

  assertBetween(0, tape.cut(0, 2).peak(), silence, "the peak before the first note")
  assertBetween(0.1, tape.peak(), 0.5, "the night's peak")
  assertBetween(4, Math.max(...sung.map(it => it.singers.length)), 6, "the largest chorus")
  for (const { singers, start } of sung) {
    const held = tape.cut(start + 0.2, start + 0.6)
    const hertz = hertzOf(singers[0][1]), octave = held.pitch() > hertz * 1.5 ? 2 : 1
    assertPitch(held, hertz * octave, `the note at ${start} s`)
  }

  const night = tape.cut(wonAt)
  assertBetween(0, night.cut(0, 1.5).level(), 0.005, "the level of the last echo")
  assertBetween(3000, night.cut(1.5, 1.8).pitch(), 6000, "the pitch of the crickets")
  assertBetween(0.005, night.cut(1.5).peak(), 0.05, "the crickets' peak")
  assertBetween(0, night.cut(11).peak(), silence, "the peak once the crickets have stopped")
})
