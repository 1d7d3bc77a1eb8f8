#!/usr/bin/env node
// Looks at pictures of the built page with forced colors, as in Windows' contrast themes.
import assert from "node:assert/strict"
import { test } from "node:test"
import { watch } from "./recorder.mjs"

// How many doors are plainly brighter than the darkest, and whether the caption stands out.
function doorsAndCaption(picture) {
  const doors = [...document.querySelectorAll(".door")].map(door => {
    const { x, y, width, height } = door.getBoundingClientRect()
    return picture.shades({ x: x + width / 2, y: y + height / 2, width: 1, height: 1 })[0]
  })
  const caption = picture.shades(document.querySelector("#caption").getBoundingClientRect())
  return {
    lit: doors.filter(door => door / Math.min(...doors) >= 4.5).length,
    isCaptionClear: caption.at(-caption.length / 50) / caption.at(caption.length / 50) >= 4.5,
  }
}

for (const theme of ["light", "dark"]) {
  test(`the one way out is lit, and the caption can be read, in a ${theme} theme`, async () => {
    const toTheCorner = async () => {
      studio.hide()
      while (document.querySelector("#changes").textContent !== "59") await studio.wait(1.02)
    }
    const seen = await watch("/?print=77", [1280, 800], toTheCorner, { theme, judge: doorsAndCaption })
    assert.deepEqual(seen, { lit: 1, isCaptionClear: true })
  })
}

// The words in sight that don't stand out from what's behind them, and the doors that look wrong.
function faults(picture) {
  const found = []
  const texts = document.createTreeWalker(document.querySelector("main"), NodeFilter.SHOW_TEXT)
  while (texts.nextNode()) {
    const { data, parentElement } = texts.currentNode
    const range = new Range()
    range.selectNode(texts.currentNode)
    const box = range.getBoundingClientRect()

    // A disabled control is meant to be faint, and so is the countdown on the strip's leader.
    if (data.trim() === "" || box.width === 0 || parentElement.closest(":disabled, .leader")) continue
    if (!eye.isInSight(parentElement, box)) continue
    const shades = picture.shades(box)
    if (shades.at(-1 - shades.length / 50) / shades.at(shades.length / 50) < 3) found.push(data)
  }

  for (const door of document.querySelectorAll(".door")) {
    const { x, y, width, height } = door.getBoundingClientRect()
    const [shade] = picture.shades({ x: x + width / 2, y: y + height / 2, width: 1, height: 1 })
    if (door.matches(".open") ? shade < 0.5 : shade > 0.1) found.push(door.className)
  }

  return found
}

// Between them, these moments have each thing that the screen can show. The poster is up during the
// prologue, and the sign during the request's card.
const called = "/?print=77&requests=142536.0.4&call=1.8"
const moments = [
  [called, ".prologue"],
  [called, ".request"],
  [called, ".saved"],
  [called, ".the-end"],
  ["/?print=1", ".villain"],
]

for (const theme of ["light", "dark"]) {
  for (const windowSize of [[1280, 800], [600, 1100]]) {
    test(`every word and door is plain in a ${theme} theme, at ${windowSize.join(" by ")}`, async () => {
      for (const [address, moment] of moments) {
        const steps = `async () => {
          await studio.click("Vicar")
          while (!document.querySelector("${moment}")) await studio.wait(0.5)
          await studio.wait(0.5)
        }`
        const found = await watch(address, windowSize, steps, { theme, judge: faults })
        assert.deepEqual({ moment, found }, { moment, found: [] })
      }
    })
  }
}
