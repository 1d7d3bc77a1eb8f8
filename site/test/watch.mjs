#!/usr/bin/env node
// Watches a film for things that are drawn but covered up, which a page test counts as visible.
import assert from "node:assert/strict"
import { test } from "node:test"
import { watch } from "./recorder.mjs"

test("a villain who comes during a gasp isn't hidden by its card", async () => {
  const seen = await watch("/?print=431", [1280, 800], async () => {
    await studio.wait(66.5)
    return [eye.read(".gasp"), eye.read(".villain .bell")]
  })
  assert.deepEqual(seen, ["“Only one way out!”", "213654"])
})

for (const windowSize of [[1280, 800], [390, 800]]) {
  test(`every villain and card of a film can be read, at ${windowSize.join(" by ")}`, async () => {
    const pictures = await watch("/?print=2&length=feature", windowSize, async () => {
      const text = selector => document.querySelector(selector)?.textContent ?? ""
      const seen = []
      let verdict = ""
      while (text(".the-end") === "") {
        await studio.wait(0.25)
        if (!text("#caption").includes("trying")) verdict = text("#caption")
        seen.push({
          verdict,
          villain: eye.read(".villain .bell"),
          card: { words: text(".title-card p"), read: eye.read(".title-card p") },
        })
      }
      return seen
    })

    for (const { card } of pictures) assert.equal(card.read, card.words)

    // A villain takes two pictures to rise, and one or two to sink.
    const villains = pictures.filter(picture => picture.villain !== "")
    for (const [verdict, visit] of Map.groupBy(villains, picture => picture.verdict)) {
      for (const { villain } of visit.slice(2, -2)) assert.equal(villain, verdict.match(/\d{6}/)[0])
    }

    assert.ok(villains.some(picture => picture.card.words !== ""), "no card came with a villain")
  })
}

for (const windowSize of [[1280, 800], [390, 800]]) {
  test(`requests can be read from poster to The End, at ${windowSize.join(" by ")}`, async () => {
    const address = "/?print=77&requests=654321.0.4-135246.24.28-531246.46.52"
    const { hidden, posted, end } = await watch(address, windowSize, async () => {
      const hidden = [], posted = new Set()
      while (!document.querySelector(".the-end")) {
        await studio.wait(1)
        posted.add(eye.read(".poster .name"))
        hidden.push(...[".poster text", ".title-card p"].map(eye.read).filter(text => /#/.test(text)))
      }
      const box = selector => document.querySelector(selector).getBoundingClientRect()
      const gap = Math.max(box(".playbill").top - box(".reel").bottom, box(".reel").top - box(".playbill").bottom)
      return { hidden, posted: [...posted], end: { list: eye.read(".playbill li"), gap } }
    })

    assert.deepEqual(hidden, [])
    assert.deepEqual(posted, ["Back Rounds", "", "Queens", "Kings"])
    assert.match(end.list, /^Back Rounds at frame \d+Queens at frame \d+Kings at frame \d+$/)
    assert.ok(end.gap >= 0, "the playbill hides the overview")
  })
}

for (const windowSize of [[320, 664], [390, 664], [844, 390], [1280, 720]]) {
  test(`the answer to a call comes into sight, at ${windowSize.join(" by ")}`, async () => {
    const answer = await watch("/?print=77", windowSize, async () => {
      await studio.wait(1)
      await studio.click("That's all!")
      return eye.read("#answer")
    })
    assert.equal(answer, "“That's all!” He is taking the shortest way home.")
  })
}

// Calls "That's all!" at a frame, and watches to The End. This runs in the tab.
async function callAt(frame, request) {
  const text = selector => document.querySelector(selector)?.textContent ?? ""
  const boxes = selector => [...document.querySelectorAll(selector)].map(node => node.getBoundingClientRect())
  const meet = (a, b) => a.left < b.right && b.left < a.right && a.top < b.bottom && b.top < a.bottom
  while (text("#changes") !== `${frame}`) await studio.wait(0.25)
  if (request) await studio.click(request)
  await studio.click("That's all!")

  const signs = new Set(), covered = new Set()
  while (text("#ways-out") !== "Home") {
    signs.add(eye.read(".sign text"))
    for (const part of [".strip", ".bench .bell", ".reel", "#caption", ".poster", ".title-card p"]) {
      if (boxes(part).some(box => meet(boxes(".sign")[0], box))) covered.add(part)
    }
    await studio.wait(0.25)
  }

  await studio.wait(10)
  return { signs: [...signs], covered: [...covered], home: text("#changes"), end: eye.read(".called") }
}

test("on a phone, the sign covers neither the strip nor the overview of a long film", async () => {
  const seen = await watch("/?print=1&length=epic", [390, 800], `() => (${callAt})(102)`)
  assert.deepEqual(seen, { signs: ["Homeward!"], covered: [], home: "111", end: "Called home at frame 102" })
})

for (const windowSize of [[1280, 800], [390, 800]]) {
  test(`the sign can be read among posters, cards and villains, at ${windowSize.join(" by ")}`, async () => {
    const seen = await watch("/?print=77", windowSize, `() => (${callAt})(38, "Kings")`)
    assert.deepEqual(seen, { signs: ["Homeward!"], covered: [], home: "53", end: "Called home at frame 38" })
  })
}
