#!/usr/bin/env node
// Looks at pictures of the built page with forced colors, as in Windows' contrast themes.
import assert from "node:assert/strict"
import { test } from "node:test"
import { watch } from "./recorder.mjs"

// Judges a picture of the window. `faults` are the words in sight that don't stand out from what's
// behind them, and the doors that look wrong. This runs in the tab.
function judge(picture) {
  // This leaves out the brightest and darkest few pixels.
  function contrast(box) {
    const shades = picture.shades(box)
    return shades.at(-1 - shades.length / 50) / shades.at(shades.length / 50)
  }

  const faults = []
  const texts = document.createTreeWalker(document.querySelector("main"), NodeFilter.SHOW_TEXT)
  while (texts.nextNode()) {
    const { data, parentElement } = texts.currentNode
    const range = new Range()
    range.selectNode(texts.currentNode)
    const box = range.getBoundingClientRect()

    // A disabled control is meant to be faint, and so is the countdown on the strip's leader.
    if (data.trim() === "" || box.width === 0 || parentElement.closest(":disabled, .leader")) continue
    if (!eye.isInSight(parentElement, box)) continue
    if (contrast(box) < 3) faults.push(data)
  }

  // Any lit door is then at least five times as bright as any dark one.
  let lit = 0
  for (const door of document.querySelectorAll(".door")) {
    const { x, y, width, height } = door.getBoundingClientRect()
    const [shade] = picture.shades({ x: x + width / 2, y: y + height / 2, width: 1, height: 1 })
    const look = shade >= 0.5 ? "lit" : shade <= 0.1 ? "dark" : "dim"
    if (look !== (door.matches(".open") ? "lit" : "dark")) faults.push(door.className)
    if (look === "lit") lit += 1
  }

  const caption = eye.box("#caption")
  return { faults, lit, isCaptionClear: caption.width > 0 && contrast(caption) >= 4.5 }
}

for (const theme of ["light", "dark"]) {
  test(`the one way out is lit, and the caption can be read, in a ${theme} theme`, async () => {
    const toTheCorner = () => {
      studio.hide()
      return viewer.waitForFrame(59)
    }
    const seen = await watch("/?print=77", [1280, 800], toTheCorner, { theme, judge })
    assert.deepEqual(seen, { faults: [], lit: 1, isCaptionClear: true })
  })
}

// Between them, these moments have each thing that the screen can show. The poster is up during the
// prologue, and the sign during the request's card.
const called = "/?print=77&requests=142536.0.4&call=1.8"
const moments = [
  [called, ".prologue"],
  [called, ".request"],
  [called, ".saved"],
  [called, ".the-end"],
  ["/?print=1", ".villain"],
]

for (const theme of ["light", "dark"]) {
  for (const windowSize of [[1280, 800], [600, 1100]]) {
    test(`every word and door is plain in a ${theme} theme, at ${windowSize.join(" by ")}`, async () => {
      for (const [address, moment] of moments) {
        const steps = `async () => {
          await studio.click("Vicar")
          while (!document.querySelector("${moment}")) await studio.wait(0.5)
          await studio.wait(0.5)
        }`
        const { faults } = await watch(address, windowSize, steps, { theme, judge })
        assert.deepEqual({ moment, faults }, { moment, faults: [] })
      }
    })
  }
}
