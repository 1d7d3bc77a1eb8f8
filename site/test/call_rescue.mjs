#!/usr/bin/env node
// Presses "That's all!" in small windows, and then touches nothing, to see that the rescue is seen.
import assert from "node:assert/strict"
import { test } from "node:test"
import { watch } from "./recorder.mjs"

// All that could be read from the press to The End. This runs in the tab.
async function pressAt(frame) {
  await viewer.waitForFrame(frame)
  const button = [...document.querySelectorAll("button")].find(button => button.textContent === "That's all!")
  button.scrollIntoView({ block: "nearest" })
  await studio.click("That's all!")

  const read = new Set()
  while (!viewer.isAtTheEnd()) {
    for (const words of ["#answer", ".sign text", ".saved"].map(eye.read)) if (words !== "") read.add(words)
    await studio.wait(0.25)
  }

  return { read: [...read], home: eye.text("#changes") }
}

for (const windowSize of [[844, 390], [667, 375], [932, 430], [375, 553]]) {
  test(`his answer, the sign and "Saved!" can be read, at ${windowSize.join(" by ")}`, async () => {
    assert.deepEqual(await watch("/?print=77", windowSize, `() => (${pressAt})(10)`), {
      read: [
        "“That's all!” He is taking the shortest way home.",
        "Homeward!",
        "“That's all!” He took the shortest way home.",
        "“Saved!”",
      ],
      home: "19",
    })
  })
}

test(`his answer that home is already composed can be read, and so can "Saved!"`, async () => {
  assert.deepEqual(await watch("/?print=77", [844, 390], `() => (${pressAt})(54)`), {
    read: ["No need to hurry: home is already frame 60.", "“Saved!”"],
    home: "60",
  })
})
