#!/usr/bin/env node
// Watches a film for things that are drawn but covered up, which a page test counts as visible.
import assert from "node:assert/strict"
import { test } from "node:test"
import { watch } from "./recorder.mjs"

test("a villain who comes during a gasp isn't hidden by its card", async () => {
  const seen = await watch("/?print=431", [1280, 800], async () => {
    await studio.wait(66.5)
    return [eye.read(".gasp"), eye.read(".villain .bell")]
  })
  assert.deepEqual(seen, ["“Only one way out!”", "213654"])
})

for (const windowSize of [[1280, 800], [390, 800]]) {
  test(`every villain and card of a film can be read, at ${windowSize.join(" by ")}`, async () => {
    const pictures = await watch("/?print=2&length=feature", windowSize, async () => {
      const seen = []
      let verdict = ""
      while (!viewer.isAtTheEnd()) {
        await studio.wait(0.25)
        if (!eye.text("#caption").includes("trying")) verdict = eye.text("#caption")
        seen.push({
          verdict,
          villain: eye.read(".villain .bell"),
          card: { words: eye.text(".title-card p"), read: eye.read(".title-card p") },
        })
      }
      return seen
    })

    for (const { card } of pictures) assert.equal(card.read, card.words)

    // A villain takes two pictures to rise, and one or two to sink.
    const villains = pictures.filter(picture => picture.villain !== "")
    for (const [verdict, visit] of Map.groupBy(villains, picture => picture.verdict)) {
      for (const { villain } of visit.slice(2, -2)) assert.equal(villain, verdict.match(/\d{6}/)[0])
    }

    assert.ok(villains.some(picture => picture.card.words !== ""), "no card came with a villain")
  })
}

for (const windowSize of [[1280, 800], [390, 800]]) {
  test(`requests can be read from poster to The End, at ${windowSize.join(" by ")}`, async () => {
    const address = "/?print=77&requests=654321.0.4-135246.24.28-531246.46.52"
    const { hidden, posted, end } = await watch(address, windowSize, async () => {
      const hidden = [], posted = new Set()
      while (!viewer.isAtTheEnd()) {
        await studio.wait(1)
        posted.add(eye.read(".poster .name"))
        hidden.push(...[".poster text", ".title-card p"].map(eye.read).filter(text => /#/.test(text)))
      }
      const gap = Math.max(eye.box(".playbill").top - eye.box(".reel").bottom, eye.box(".reel").top - eye.box(".playbill").bottom)
      return { hidden, posted: [...posted], end: { list: eye.read(".playbill li"), gap } }
    })

    assert.deepEqual(hidden, [])
    assert.deepEqual(posted, ["Back Rounds", "", "Queens", "Kings"])
    assert.match(end.list, /^Back Rounds at frame \d+Queens at frame \d+Kings at frame \d+$/)
    assert.ok(end.gap >= 0, "the playbill hides the overview")
  })
}
