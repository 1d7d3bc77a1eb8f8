#!/usr/bin/env node
// Follows the sign from "That's all!" to home, to see that it can be read, and that it covers nothing.
import assert from "node:assert/strict"
import { test } from "node:test"
import { watch } from "./recorder.mjs"

// Calls "That's all!" at a frame, and watches to The End. This runs in the tab.
async function callAt(frame, request) {
  const meet = (a, b) => a.left < b.right && b.left < a.right && a.top < b.bottom && b.top < a.bottom
  await viewer.waitForFrame(frame)
  if (request) await studio.click(request)
  await studio.click("That's all!")

  const signs = new Set(), covered = new Set()
  while (eye.text("#ways-out") !== "Home") {
    signs.add(eye.read(".sign text"))
    for (const part of [".strip", ".bench .bell", ".reel", "#caption", ".poster", ".title-card p"]) {
      if (eye.boxes(part).some(box => meet(eye.box(".sign"), box))) covered.add(part)
    }
    await studio.wait(0.25)
  }

  await studio.wait(10)
  return { signs: [...signs], covered: [...covered], home: eye.text("#changes"), end: eye.read(".called") }
}

test("on a phone, the sign covers neither the strip nor the overview of a long film", async () => {
  const seen = await watch("/?print=1&length=epic", [390, 800], `() => (${callAt})(102)`)
  assert.deepEqual(seen, { signs: ["Homeward!"], covered: [], home: "111", end: "Called home at frame 102" })
})

for (const windowSize of [[1280, 800], [390, 800]]) {
  test(`the sign can be read among posters, cards and villains, at ${windowSize.join(" by ")}`, async () => {
    const seen = await watch("/?print=77", windowSize, `() => (${callAt})(38, "Kings")`)
    assert.deepEqual(seen, { signs: ["Homeward!"], covered: [], home: "53", end: "Called home at frame 38" })
  })
}
