#!/usr/bin/env node
// Makes requests of the built page, and opens the addresses that it gives.
import assert from "node:assert/strict"
import { test } from "node:test"
import { strikes } from "./ear.mjs"
import { assertRung, due, record, watch } from "./recorder.mjs"

test("a recorded request is heard in its frame, through headphones that lag", async () => {
  // Tittums is frame 11, and the seventy-second bell ends it.
  const plugIn = () => (studio.latency = 2)
  const { tape } = await record(due(71) - 1.7, undefined, plugIn, "/?print=77&requests=142536.2.8")
  const heard = strikes(tape)
  assert.equal(heard.length, 72)
  assertRung(heard.slice(48, 54), "412635", count => due(48 + count) - 2)
  assertRung(heard.slice(66), "142536", count => due(66 + count) - 2)
})

// Sits through a film, and may ask for something whenever no request is open. From frame `callAt` it
// calls "That's all!" too. This runs in the tab.
async function sitThrough(isHeckling, callAt = Infinity) {
  const texts = selector => [...document.querySelectorAll(selector)].map(node => node.textContent)
  const field = document.querySelector("[aria-label='Request an order']")
  const frames = []
  let dice = 1

  function anyOrder() {
    const bells = [..."123456"]
    return [6, 5, 4, 3, 2, 1].map(left => bells.splice((dice = (dice * 75) % 65537) % left, 1)).join("")
  }

  studio.hide()
  while (texts(".the-end").length === 0) {
    await studio.wait(1.02)
    const frame = Number(texts("#changes")[0])
    frames[frame] = texts(".in_gate .bell").join("")
    if (isHeckling && texts(".poster").length === 0 && !field.disabled) {
      field.value = frame % 10 === 0 ? anyOrder() : texts(".strip .coming .bell").slice(0, 6).join("")
      field.dispatchEvent(new Event("input", { bubbles: true }))
      await studio.click("Ask")
    }
    if (frame >= callAt) await studio.click("That's all!")
  }

  return { frames, burned: texts("#burned"), rung: texts(".playbill li"), address: location.search }
}

test("a 12-minute film with over a hundred requests is the same for a friend", async () => {
  const size = [1280, 800]
  const mine = await watch("/?print=2&length=epic", size, `() => (${sitThrough})(true)`)
  assert.ok(mine.rung.length > 100 && mine.rung.length === mine.address.split("-").length)
  assert.equal(new Set(mine.frames).size, mine.frames.length - 1)
  assert.deepEqual(await watch(`/${mine.address}`, size, `() => (${sitThrough})(false)`), mine)
})

test("such a film is also the same for a friend if it's called home with a request open", async () => {
  const size = [1280, 800]
  const mine = await watch("/?print=2&length=epic", size, `() => (${sitThrough})(true, 300)`)
  assert.match(mine.address, /&call=300\.\d+$/)
  assert.equal(mine.rung.length, mine.address.split("-").length)
  assert.ok(Number(mine.rung.at(-1).match(/\d+$/)) > 300, "no request was open")
  assert.equal(new Set(mine.frames).size, mine.frames.length - 1)
  assert.deepEqual(await watch(`/${mine.address}`, size, `() => (${sitThrough})(false)`), mine)
})
