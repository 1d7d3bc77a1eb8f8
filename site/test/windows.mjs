#!/usr/bin/env node
// Presses "That's all!" in windows of all shapes, and looks at what's left in sight.
import assert from "node:assert/strict"
import { test } from "node:test"
import { watch } from "./recorder.mjs"

// What's wrong with the view after a call. This runs in the tab.
async function faultsAfterCall() {
  // This gives his longest answer, and leaves the window scrolled as far as the button allows.
  await studio.click("Back Rounds")
  document.querySelector(".desk .row").scrollIntoView()
  await studio.click("That's all!")

  const isInSight = box => box.top >= -1 && box.bottom <= innerHeight + 1
  const faults = ["#answer", ".sign", ".poster .name", ".ringer .face", ".strip .in_gate"]
    .filter(part => eye.boxes(part).length === 0 || !eye.boxes(part).every(isInSight))

  // The rescue and its card fill the belfry, which can spare a little of its loft.
  const [answer, belfry, screen] = ["#answer", ".cards", ".screen"].map(eye.box)
  if (belfry.top < -belfry.height / 5) faults.push("the belfry")
  if (answer.bottom > screen.top + 1 && answer.top < screen.bottom) faults.push("his answer covers the film")
  return faults
}

for (const width of [300, 390, 667, 844, 1400]) {
  test(`a call leaves his answer, the sign and the rescue in sight together, at ${width} wide`, async () => {
    // His answer stays under the desks from 577 high, or from 769 upright.
    for (const height of [300, 375, 430, 500, 553, 577, 615, 664, 769, 900]) {
      const faults = await watch("/?print=77", [width, height], faultsAfterCall)
      assert.deepEqual({ height, faults }, { height, faults: [] })
    }
  })
}

// Calls "That's all!" at frame 10, and then asks for Queens or watches again. This runs in the tab.
async function viewsAroundCall(next) {
  const view = () => ({
    hasHeading: getComputedStyle(document.querySelector("h1")).opacity === "1" && eye.box("h1").bottom <= eye.box(".screen").top + 1,
    answer: eye.box("#answer").bottom <= eye.box(".screen").top + 1 ? "above" : eye.box("#answer").top >= eye.box(".screen").bottom ? "below" : "over",
    sign: eye.text(".sign"),
  })

  await viewer.waitForFrame(10)
  await studio.click("That's all!")
  const atCall = view()
  if (next === "Watch again") {
    while (!viewer.isAtTheEnd()) await studio.wait(0.25)
    await studio.click(next)
  }
  await viewer.waitForFrame(12)
  if (next === "Queens") await studio.click(next)
  return [atCall, view()]
}

for (const next of ["Queens", "Watch again"]) {
  test(`in a low window, his answer to a call has the heading's place until ${next}`, async () => {
    assert.deepEqual(await watch("/?print=77", [844, 390], `() => (${viewsAroundCall})("${next}")`), [
      { hasHeading: false, answer: "above", sign: "Homeward!" },
      { hasHeading: true, answer: "below", sign: "Homeward!" },
    ])
  })
}
