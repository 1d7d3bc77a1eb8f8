#!/usr/bin/env node
// Presses "That's all!" in windows of all shapes, and looks at where that puts the film and his answer.
import assert from "node:assert/strict"
import { test } from "node:test"
import { watch } from "./recorder.mjs"

for (const windowSize of [[320, 664], [390, 664], [844, 390], [1280, 720]]) {
  test(`the answer to a call comes into sight, at ${windowSize.join(" by ")}`, async () => {
    const answer = await watch("/?print=77", windowSize, async () => {
      await studio.wait(1)
      await studio.click("That's all!")
      return eye.read("#answer")
    })
    assert.equal(answer, "“That's all!” He is taking the shortest way home.")
  })
}

// What's wrong with the view after a call. This runs in the tab.
async function faultsAfterCall() {
  // This gives his longest answer, and leaves the window scrolled as far as the button allows.
  await studio.click("Back Rounds")
  document.querySelector(".desk .row").scrollIntoView()
  await studio.click("That's all!")

  const isInSight = box => box.top >= -1 && box.bottom <= innerHeight + 1
  const faults = ["#answer", ".sign", ".poster .name", ".ringer .face", ".strip .in_gate"]
    .filter(part => eye.boxes(part).length === 0 || !eye.boxes(part).every(isInSight))

  // The rescue and its card fill the belfry, which can spare a little of its loft.
  const [answer, belfry, screen] = ["#answer", ".cards", ".screen"].map(eye.box)
  if (belfry.top < -belfry.height / 5) faults.push("the belfry")
  if (answer.bottom > screen.top + 1 && answer.top < screen.bottom) faults.push("his answer covers the film")
  return faults
}

for (const width of [300, 390, 667, 844, 1400]) {
  test(`a call leaves his answer, the sign and the rescue in sight together, at ${width} wide`, async () => {
    // His answer stays under the desks from 577 high, or from 769 upright.
    for (const height of [300, 375, 430, 500, 553, 577, 615, 664, 769, 900]) {
      const faults = await watch("/?print=77", [width, height], faultsAfterCall)
      assert.deepEqual({ height, faults }, { height, faults: [] })
    }
  })
}

// Calls "That's all!" at frame 10, and then asks for Queens or watches again. This runs in the tab.
async function viewsAroundCall(next) {
  function view() {
    const [heading, screen, answer] = ["h1", ".screen", "#answer"].map(eye.box)
    const side = box => (box.bottom <= screen.top + 1 ? "above" : box.top >= screen.bottom ? "below" : "over")
    const isHeadingHidden = getComputedStyle(document.querySelector("h1")).opacity === "0"
    return { heading: isHeadingHidden ? "hidden" : side(heading), answer: side(answer), sign: eye.text(".sign") }
  }

  await viewer.waitForFrame(10)
  await studio.click("That's all!")
  const atCall = view()
  if (next === "Watch again") {
    while (!viewer.isAtTheEnd()) await studio.wait(0.25)
    await studio.click(next)
  }
  await viewer.waitForFrame(12)
  if (next === "Queens") await studio.click(next)
  return [atCall, view()]
}

for (const next of ["Queens", "Watch again"]) {
  test(`in a low window, his answer to a call has the heading's place until ${next}`, async () => {
    assert.deepEqual(await watch("/?print=77", [844, 390], `() => (${viewsAroundCall})("${next}")`), [
      { heading: "hidden", answer: "above", sign: "Homeward!" },
      { heading: "above", answer: "below", sign: "Homeward!" },
    ])
  })
}
