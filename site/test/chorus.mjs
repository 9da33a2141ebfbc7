#!/usr/bin/env node
// Records the built page as sound.mjs does, while the litter hums along in the songbook.
import assert from "node:assert/strict"
import { test } from "node:test"
import {
  assertBetween, assertPitch, dusk, hertzOf, litter, octaveOf, record, silence,
} from "./support/listening.mjs"

const littleBurrow = ["mi", "sol", "mi", "re", "do"]

// Night 6's dusk, when Little Burrow is by heart and only these singers have heard any steps.
function byHeart(singers) {
  const diary = dusk(6, who => singers.includes(who) ? 100 : 0)
  const song = { id: "little-burrow", name: "Little Burrow", progress: { by_heart: 5 } }
  diary.nights[4] = { ...diary.nights[4], song }
  return diary
}

async function listen(page) {
  await page.click("Songbook")
  await page.click("Listen to Little Burrow")
}

// The hums alone, which are what this adds to the same presses when the song is New.
async function recordHums(singers, perform) {
  return (await record(byHeart(singers), perform)).minus(await record(dusk(6), perform))
}

async function listenThrough(page) {
  await listen(page)
  await page.wait(7)
}

for (const who of litter) {
  test(`${who} hums each note with the music box, in its own voice`, async () => {
    const hums = await recordHums([who], listenThrough)
    for (const [place, note] of littleBurrow.entries()) {
      const held = hums.cut(place * 0.9 + 0.2, place * 0.9 + 0.6)
      assertBetween(0.02, held.level(), 0.2, `the level of note ${place + 1}`)
      assertPitch(held, hertzOf(note) * octaveOf[who], `note ${place + 1}`)
    }

    assertBetween(0, hums.cut(4.5).peak(), silence, "the peak once the line has gone")
  })
}

test("all six and the music box don't distort, even when Listen is hammered", async () => {
  const tape = await record(byHeart(litter), async page => {
    await listenThrough(page)
    for (let press = 0; press < 20; press += 1) {
      await page.click("Listen to Little Burrow")
      await page.wait(0.2)
    }
  })

  // Voices at one pitch can partly cancel the chime, so it's taken away before they're measured.
  const hums = tape.cut(0, 7).minus(await record(dusk(6), listenThrough))
  for (const place of littleBurrow.keys()) {
    const held = hums.cut(place * 0.9 + 0.2, place * 0.9 + 0.6)
    assertBetween(0.08, held.level(), 0.3, `the level of note ${place + 1}`)
  }

  assertBetween(0.3, tape.peak(), 0.9, "the peak")
})

// The night's next tick comes a tenth of a second after the book closes.
for (const button of ["Close", "Listen to Over the Hill"]) {
  test(`a hum is silent a tick after "${button}", and the chime rings on`, async () => {
    const hums = await recordHums(["wren"], async page => {
      await listen(page)
      await page.wait(1.2)
      await page.click(button)
      await page.wait(3)
    })

    assertBetween(0.02, hums.cut(1.1, 1.2).level(), 0.2, "the level before")
    assertBetween(0, hums.cut(1.3).peak(), silence, "the peak afterward")
  })
}

test("a song that's started again is hummed from its first note, and that alone", async () => {
  const hums = await recordHums(["wren"], async page => {
    await listen(page)
    await page.wait(1.1)
    await page.click("Listen to Little Burrow")
    await page.wait(1)
  })

  const held = hums.cut(1.3, 1.6), [mi, sol] = ["mi", "sol"].map(note => hertzOf(note) * 2)
  assertBetween(0.02, held.level(), 0.2, "the level of mi")
  assertBetween(0, held.powerAt(sol) / held.powerAt(mi), 0.001, "the power of sol over that of mi")
})

test("the first note is hummed even if the press has only just asked for sound", async () => {
  const hums = await recordHums(["wren"], async page => {
    await page.holdSoundBack()
    await listen(page)
    await page.wait(0.1)
    await page.restoreSound()
    await page.wait(1)
  })

  assertBetween(0.02, hums.cut(0.2, 0.6).level(), 0.2, "the level of the first note")
})

// Each of these leaves a hum waiting on an audio clock that has stopped.
const interruptions = {
  async "never began"(page) {
    await page.holdSoundBack()
    await listen(page)
  },
  async "was suspended"(page) {
    await listen(page)
    await page.wait(0.3)
    await page.suspendSound()
  },
  async "had stalled"(page) {
    await listen(page)
    await page.wait(0.3)
    await page.stallSound()
  },
}

for (const [name, begin] of Object.entries(interruptions)) {
  test(`no hum from the book is heard later, when sound that ${name} comes back`, async () => {
    for (const secondsUntilClosed of [0.1, 6]) {
      let cutAt = 0
      const tape = await record(byHeart(litter), async page => {
        await begin(page)
        cutAt = await page.time()
        await page.wait(secondsUntilClosed)
        await page.click("Close")
        await page.wait(2)
        await page.restoreSound()
        await page.wait(2)
      })

      assertBetween(0, tape.cut(cutAt).peak(), silence, "the peak afterward")
    }
  })
}

test("a muted page hums nothing, though the line names all six", async () => {
  const tape = await record(byHeart(litter), async page => {
    await page.click("Mute")
    await listen(page)
    assert.deepEqual(
      await page.texts(".humming"), ["Moss, Pip, Clover, Thimble, Bramble and Wren are humming."])
    await page.wait(5)
  })

  assertBetween(0, tape.peak(), silence, "the peak")
})
