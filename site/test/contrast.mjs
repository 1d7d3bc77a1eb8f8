#!/usr/bin/env node
// Looks at pictures of the built page with forced colors, as in Windows' contrast themes.
import assert from "node:assert/strict"
import { test } from "node:test"
import { watch } from "./recorder.mjs"

// How many doors are plainly brighter than the darkest, and whether the caption stands out.
function doorsAndCaption(picture) {
  const doors = [...document.querySelectorAll(".door")].map(door => {
    const { x, y, width, height } = door.getBoundingClientRect()
    return picture.shades({ x: x + width / 2, y: y + height / 2, width: 1, height: 1 })[0]
  })
  const caption = picture.shades(document.querySelector("#caption").getBoundingClientRect())
  return {
    lit: doors.filter(door => door / Math.min(...doors) >= 4.5).length,
    isCaptionClear: caption.at(-caption.length / 50) / caption.at(caption.length / 50) >= 4.5,
  }
}

for (const theme of ["light", "dark"]) {
  test(`the one way out is lit, and the caption can be read, in a ${theme} theme`, async () => {
    const toTheCorner = async () => {
      while (document.querySelector("#changes").textContent !== "59") await studio.wait(1)
    }
    const seen = await watch("/?print=77", [1280, 800], toTheCorner, { theme, judge: doorsAndCaption })
    assert.deepEqual(seen, { lit: 1, isCaptionClear: true })
  })
}
