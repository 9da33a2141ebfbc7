#!/usr/bin/env node
// Records the built page as sound.mjs does, while it's muted or the browser interrupts its sound.
import assert from "node:assert/strict"
import { test } from "node:test"
import {
  assertBetween, dusk, notes, record, silence, singersOn, upTheScale,
} from "./support/listening.mjs"
import { isWon } from "./support/playing.mjs"

test("a muted page is silent until it's unmuted", async () => {
  const tape = await record(dusk(5, () => 100), async page => {
    await page.click("Mute")
    await page.click("mi")
    await page.wait(5)
    assert.notDeepEqual(await page.texts(".hummed"), [])
    await page.click("Mute")
    await page.wait(2)
  })

  assertBetween(0, tape.cut(0, 5).peak(), silence, "the muted peak")
  assertBetween(0.02, tape.cut(5).level(), 0.3, "the level afterward")
})

test("six sleepers aren't heard to hum when suspended sound comes back", async () => {
  const tape = await record(dusk(5, upTheScale), async page => {
    await page.click("Just listen")
    await page.suspendSound()
    await page.wait(60)
    assert.deepEqual(await page.texts(".tally"), ["Night 5 · 6 of 6 asleep"])
    await page.tapBackground()
    await page.wait(2)
  })

  assertBetween(0, tape.peak(), silence, "the peak")
})

test("whenever sound is suspended, nothing from that time is heard later", async () => {
  const stretches = []
  const tape = await record(dusk(5, upTheScale), async page => {
    await page.click("Just listen")

    // Sound is on for a beat and off for up to five seconds, until the crickets have finished.
    for (let round = 0, roundsSinceWon = 0; roundsSinceWon < 5; round += 1) {
      const start = await page.time()
      await page.wait(0.9)
      const isSung = (await singersOn(page)).length > 0
      await page.ringOut(2.4)
      await page.suspendSound()
      await page.wait(1 + round * 1.7 % 4)
      await page.tapBackground()
      stretches.push({ start, isSung, resumedAt: await page.time() })
      await page.ringOut(0.3)
      roundsSinceWon += (await page.texts(".goodnight")).length
    }
  })

  assert.ok(stretches.filter(stretch => stretch.isSung).length >= 5)
  for (const { start, isSung, resumedAt } of stretches) {
    const [before, afterward] = [tape.cut(start, resumedAt), tape.cut(resumedAt, resumedAt + 0.3)]
    if (isSung) assertBetween(0.02, before.peak(), 0.5, `the hum after ${start} s`)
    assertBetween(0, afterward.peak(), silence, `the peak at ${resumedAt} s`)
  }
})

// Listens until a chorus of at least four has been going for this many seconds.
async function listenIntoChorus(page, seconds) {
  await page.click("Just listen")
  await page.wait(2)
  while ((await singersOn(page)).length < 4) await page.wait(0.9)
  await page.wait(seconds)
}

test("a chorus that was cut off isn't heard when a tap brings sound back", async () => {
  let cutAt = 0
  const tape = await record(dusk(5, upTheScale), async page => {
    await listenIntoChorus(page, 0.1)
    await page.suspendSound()
    cutAt = await page.time()
    await page.wait(60)
    assert.deepEqual(await page.texts(".tally"), ["Night 5 · 6 of 6 asleep"])
    await page.tapBackground()
    await page.wait(2)
  })

  assertBetween(0.02, tape.cut(cutAt - 0.05, cutAt).level(), 0.5, "the level of the chorus")
  assertBetween(0, tape.cut(cutAt).peak(), silence, "the peak afterward")
})

// The ways in which the page may learn of a suspension, and the seconds for which one lasts.
const suspensions = [
  { name: "announced", isAnnounced: true, end: "restoreSound", gaps: [0, 0.2, 1.3] },
  { name: "ended by a tap", isAnnounced: false, end: "tapBackground", gaps: [0, 0.2, 1.3] },
  { name: "never announced", isAnnounced: false, end: "restoreSound", gaps: [0.8, 1.3] },
]

for (const { name, isAnnounced, end, gaps } of suspensions) {
  test(`no part of a hum outlasts a suspension that's ${name}`, async () => {
    const cuts = []
    const tape = await record(dusk(5, upTheScale), async page => {
      await page.click("Just listen")
      await page.wait(2)
      for (const gap of gaps) {
        for (const into of [0.1, 0.3, 0.5, 0.7]) {
          await page.wait(into)
          await page.suspendSound()
          if (isAnnounced) await page.announceSuspension()
          await page.wait(gap)
          await page[end]()
          cuts.push({ at: await page.time(), what: `${into} s into a hum, for ${gap} s` })
          await page.ringOut(0.8)

          // They begin a note every 0.9 s.
          await page.wait(0.9 - Math.round((into + gap) * 10) % 9 / 10)
        }
      }
    })

    for (const { at, what } of cuts) {
      assertBetween(0.01, tape.cut(at - 0.02, at).peak(), 0.5, `the peak before a stop ${what}`)
      assertBetween(0, tape.cut(at, at + 0.8).peak(), silence, `the peak after a stop ${what}`)
    }
  })
}

test("sleepers aren't heard when an audio clock that had stalled runs again", async () => {
  let cutAt = 0
  const tape = await record(dusk(5, upTheScale), async page => {
    await listenIntoChorus(page, 0.3)
    await page.stallSound()
    cutAt = await page.time()
    while (!await isWon(page)) await page.wait(0.5)
    await page.restoreSound()
    await page.ringOut(2)
  })

  assertBetween(0, tape.cut(cutAt).peak(), silence, "the peak afterward")
})

test("a key that brings sound back chimes in full, and without the chorus", async () => {
  const alone = await record(dusk(1), async page => {
    await page.touch("la")
    await page.wait(1.5)
  })

  for (const gap of [0.2, 3]) {
    let cutAt = 0
    const tape = await record(dusk(5, upTheScale), async page => {
      await listenIntoChorus(page, 0.1)
      await page.suspendSound()
      cutAt = await page.time()
      await page.wait(gap)
      await page.touch("la")
      await page.wait(1.5)
    })

    for (const [from, to] of [[0, 0.3], [0.3, 0.8], [0.8, 1.5]]) {
      const share = tape.cut(cutAt + from, cutAt + to).level() / alone.cut(from, to).level()
      assertBetween(0.95, share, 1.05, `after ${from} s, its level over that of a lone chime`)
    }
  }
})

test("Mute silences a chorus in a fifth of a second, and later hums sound as usual", async () => {
  let mutedAt = 0
  const perform = isMuted => async page => {
    await listenIntoChorus(page, 0.1)
    mutedAt = await page.time()
    if (isMuted) await page.click("Mute")
    await page.wait(3)
    if (isMuted) await page.click("Mute")
    await page.wait(4)
  }

  const usual = await record(dusk(5, upTheScale), perform(false))
  const tape = await record(dusk(5, upTheScale), perform(true))
  assertBetween(0, tape.cut(mutedAt + 0.2, mutedAt + 3).peak(), silence, "the muted peak")
  const share = tape.cut(mutedAt + 3.5).level() / usual.cut(mutedAt + 3.5).level()
  assertBetween(0.95, share, 1.05, "the level afterward, over the usual level")
})

// Each of these ends while its sound can be heard.
const sounds = {
  async "every key at once"(page) {
    for (const note of notes) await page.click(note)
    await page.wait(0.1)
  },
  "the middle of a chorus": page => listenIntoChorus(page, 0.4),
  "an echo": page => listenIntoChorus(page, 0.8),
  async "the crickets"(page) {
    await page.click("Just listen")
    while (!await isWon(page)) await page.wait(0.1)
    await page.wait(1.6)
  },
}

for (const [name, begin] of Object.entries(sounds)) {
  test(`Mute silences ${name} in a fifth of a second, from this tab or another`, async () => {
    for (const mute of [page => page.click("Mute"), page => page.muteInAnotherTab()]) {
      let mutedAt = 0
      const tape = await record(dusk(5, upTheScale), async page => {
        await begin(page)
        await mute(page)
        mutedAt = await page.time()
        await page.wait(3)
      })

      assertBetween(0.002, tape.cut(mutedAt - 0.1, mutedAt).peak(), 1, "the peak before")
      assertBetween(0, tape.cut(mutedAt + 0.2).peak(), silence, "the muted peak")
    }
  })
}

test("a page that's muted while sound is suspended is silent when it comes back", async () => {
  const tape = await record(dusk(1), async page => {
    await page.click("mi")
    await page.wait(0.1)
    await page.suspendSound()
    await page.muteInAnotherTab()
    await page.wait(1)
    await page.tapBackground()
    await page.wait(1)
  })

  assertBetween(0, tape.cut(0.1).peak(), silence, "the muted peak")
})

test("two quick presses of Mute leave the sound on, even while it's suspended", async () => {
  for (const isSuspended of [false, true]) {
    const tape = await record(dusk(1), async page => {
      await page.click("mi")
      await page.ringOut(4)
      if (isSuspended) await page.suspendSound()
      for (const label of ["Mute", "Mute", "mi"]) await page.click(label)
      await page.wait(1)
    })

    assertBetween(0.05, tape.cut(4, 4.3).level(), 0.3, "the level of the next chime")
  }
})

test("the notes that Listen missed aren't heard when suspended sound comes back", async () => {
  let cutAt = 0
  const tape = await record(dusk(1), async page => {
    await page.click("Songbook")
    await page.click("Listen to Over the Hill")
    await page.ringOut(4)
    await page.suspendSound()
    cutAt = await page.time()
    await page.wait(10)
    await page.tapBackground()
    await page.wait(2)
  })

  assertBetween(0.05, tape.cut(0, 0.1).level(), 0.3, "the level of the first note")
  assertBetween(0, tape.cut(cutAt).peak(), silence, "the peak afterward")
})
