#!/usr/bin/env node
// Takes pictures of the built page in high-contrast themes, and measures them.
import assert from "node:assert/strict"
import { test } from "node:test"
import { browser, dusk } from "./support/listening.mjs"

// This runs in the page, and adds to probe.js.
function look() {
  const { buttonNamed, buttons, labelOf } = probe
  const luminance = ([red, green, blue]) => {
    const linear = part => part <= 10 ? part / 3294 : (part / 269 + 0.0521) ** 2.4
    return 0.2126 * linear(red) + 0.7152 * linear(green) + 0.0722 * linear(blue)
  }

  async function luminances(png) {
    const bytes = Uint8Array.from(atob(png), letter => letter.charCodeAt(0))
    const picture = await createImageBitmap(new Blob([bytes]))
    const canvas = new OffscreenCanvas(picture.width, picture.height).getContext("2d")
    canvas.drawImage(picture, 0, 0)
    const { data } = canvas.getImageData(0, 0, picture.width, picture.height)
    return Array.from({ length: data.length / 4 }, (_, at) => luminance(data.subarray(at * 4)))
  }

  Object.assign(probe, {
    nextFrame: () => new Promise(requestAnimationFrame),
    buttonsWithIcons: () => buttons().filter(button => button.querySelector("svg")).map(labelOf),

    // Gives the place of this button's icon, having shown or hidden it.
    showIcon(label, isShown) {
      const icon = buttonNamed(label).querySelector("svg")
      icon.scrollIntoView({ block: "nearest" })
      icon.style.visibility = isShown ? "" : "hidden"
      const { x, y, width, height } = icon.getBoundingClientRect()
      return { x, y, width, height }
    },

    // The contrast of the icon's color with the nearest shade that's behind it.
    async contrast(withIcon, without) {
      const [front, back] = [await luminances(withIcon), await luminances(without)]
      const changes = front.map((shade, at) => Math.abs(shade - back[at]))
      const ink = front[changes.indexOf(Math.max(...changes))]
      return Math.min(...back.map(it => (Math.max(ink, it) + 0.05) / (Math.min(ink, it) + 0.05)))
    },
  })
}

function withTheme(theme, [width, height], use) {
  return browser.withPage(dusk(5), async (page, send) => {
    const features = Object.entries({
      "forced-colors": "active", "prefers-color-scheme": theme, "prefers-reduced-motion": "reduce",
    }).map(([name, value]) => ({ name, value }))
    await send("Emulation.setEmulatedMedia", { features })
    const screen = { width, height, deviceScaleFactor: 2, mobile: false }
    await send("Emulation.setDeviceMetricsOverride", screen)

    async function assertPlain(label) {
      const pictures = []
      for (const isShown of [false, true]) {
        const clip = { ...await page.showIcon(label, isShown), scale: 1 }
        pictures.unshift((await send("Page.captureScreenshot", { clip })).data)
      }

      const contrast = await page.contrast(...pictures)
      assert.ok(contrast >= 3, `${label} has a contrast of ${contrast.toFixed(2)} to 1`)
    }

    await use(page, assertPlain, send)
  }, `(${look})()`)
}

for (const theme of ["light", "dark"]) {
  test(`the four buttons are plain to see in a ${theme} high-contrast theme`, () =>
    withTheme(theme, [1280, 720], async (_, assertPlain) => {
      for (const label of ["How to play", "Songbook", "Diary", "Mute"]) await assertPlain(label)
    }))

  for (const size of [[320, 454], [568, 320], [1920, 1080]]) {
    test(`every icon is plain to see at ${size.join(" by ")}, in a ${theme} theme`, () =>
      withTheme(theme, size, async (page, assertPlain, send) => {
        for (const pressed of ["Mute", "Songbook", "Add la", "Close", "Diary", "Close", "Mute"]) {
          await page.click(pressed)
          await page.nextFrame()
          for (const label of await page.buttonsWithIcons()) {
            // Undo is dimmed while there's nothing to undo.
            if (label === "Undo" && pressed === "Songbook") continue
            await assertPlain(label)
            const { x, y } = await page.showIcon(label, true)
            await send("Input.dispatchMouseEvent", { type: "mouseMoved", x, y })
            await assertPlain(label)
          }
        }
      }))
  }
}
