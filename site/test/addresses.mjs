#!/usr/bin/env node
// Opens addresses that people may have kept, to see that each film ends as it always has.
import assert from "node:assert/strict"
import { test } from "node:test"
import { watch } from "./recorder.mjs"

// Each line of The End. This runs in the tab.
async function theEnd() {
  await viewer.sitThrough()
  return eye.texts(".playbill p, .playbill li")
}

const endings = {
  "?print=228&length=feature&requests=142536.98.104":
    ["Home in 160 changes, with 75 takes burned.", "Tittums at frame 158"],
  "?print=891&length=feature&requests=213465.94.100":
    ["Home in 160 changes, with 78 takes burned.", "213465 at frame 108"],
  "?print=461447&length=feature&requests=326514.53.60-214365.89.96":
    ["Home in 169 changes, with 70 takes burned.", "326514 at frame 65", "214365 at frame 103"],
  "?print=120&length=epic&requests=531246.138.144-654321.162.168-142536.182.188":
    ["Home in 362 changes, with 168 takes burned.", "Kings at frame 151", "Back Rounds at frame 175", "Tittums at frame 360"],

  // He keeps 214365 for the ending, so a call brings it forward, and a later request is ignored.
  "?print=936&length=epic&requests=214365.102.108&call=302.308":
    ["Home in 320 changes, with 160 takes burned.", "Called home at frame 302", "214365 at frame 319"],
  "?print=936&length=epic&requests=214365.102.108-135246.150.156":
    ["Home in 362 changes, with 183 takes burned.", "214365 at frame 361"],
}

for (const [address, lines] of Object.entries(endings)) {
  test(`${address} ends as it always has`, async () => {
    assert.deepEqual(await watch(`/${address}`, [1280, 800], theEnd), lines)
  })
}
