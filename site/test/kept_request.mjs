#!/usr/bin/env node
// Asks the built page for the last door to home early in a 12-minute film, so that he keeps it for the ending.
import assert from "node:assert/strict"
import { test } from "node:test"
import { watch } from "./recorder.mjs"

// Makes each request at its frame, and watches to The End. This runs in the tab.
async function askFor(requests) {
  const answers = []
  const film = await viewer.sitThrough(async frame => {
    if (frame !== requests[0]?.at) return
    await viewer.ask(requests.shift().order)
    answers.push(eye.text("#answer"))
  })
  return { answers, film }
}

test("a request that's kept for the ending stays open, and is rung there for a friend too", async () => {
  const size = [1280, 800], requests = [{ at: 102, order: "214365" }, { at: 150, order: "135246" }]
  const { answers, film } = await watch("/?print=936&length=epic", size, `() => (${askFor})(${JSON.stringify(requests)})`)
  assert.deepEqual(answers, [
    "Accepted: he's keeping 214365 for the ending.",
    "Refused: another request is open. 214365 comes first.",
  ])
  assert.ok(film.frames.length - 1 >= 324)
  assert.equal(film.frames.at(-2), "214365")
  assert.deepEqual(film.rung, [`214365 at frame ${film.frames.length - 2}`])
  assert.deepEqual(await watch(`/${film.address}`, size, () => viewer.sitThrough()), film)
})
