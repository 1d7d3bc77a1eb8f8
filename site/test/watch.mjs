#!/usr/bin/env node
// Watches a film for things that are drawn but covered up, which a page test counts as visible.
import assert from "node:assert/strict"
import { test } from "node:test"
import { watch } from "./recorder.mjs"

test("a villain who comes during a gasp isn't hidden by its card", async () => {
  const seen = await watch("/?print=431", [1280, 800], async () => {
    await studio.wait(66.5)
    return [eye.read(".gasp"), eye.read(".villain .bell")]
  })
  assert.deepEqual(seen, ["“Only one way out!”", "213654"])
})
