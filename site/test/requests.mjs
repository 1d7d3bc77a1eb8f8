#!/usr/bin/env node
// Makes requests of the built page, and opens the addresses that it gives.
import assert from "node:assert/strict"
import { test } from "node:test"
import { strikes } from "./ear.mjs"
import { assertRung, due, record, watch } from "./recorder.mjs"

test("a recorded request is heard in its frame, through headphones that lag", async () => {
  // Tittums is frame 11, and the seventy-second bell ends it.
  const plugIn = () => (studio.latency = 2)
  const { tape } = await record(due(71) - 1.7, undefined, plugIn, "/?print=77&requests=142536.2.8")
  const heard = strikes(tape)
  assert.equal(heard.length, 72)
  assertRung(heard.slice(48, 54), "412635", count => due(48 + count) - 2)
  assertRung(heard.slice(66), "142536", count => due(66 + count) - 2)
})

// Asks for something whenever no request is open, and from frame `callAt` calls "That's all!" too.
// This runs in the tab.
function heckle(callAt = Infinity) {
  let dice = 1

  function anyOrder() {
    const bells = [..."123456"]
    return [6, 5, 4, 3, 2, 1].map(left => bells.splice((dice = (dice * 75) % 65537) % left, 1)).join("")
  }

  return viewer.sitThrough(async frame => {
    if (eye.text(".poster") === "" && !viewer.isAtTheEnd()) {
      await viewer.ask(frame % 10 === 0 ? anyOrder() : eye.texts(".strip .coming .bell").slice(0, 6).join(""))
    }
    if (frame >= callAt) await studio.click("That's all!")
  })
}

test("a 12-minute film with over a hundred requests is the same for a friend", async () => {
  const size = [1280, 800]
  const mine = await watch("/?print=2&length=epic", size, `() => (${heckle})()`)
  assert.ok(mine.rung.length > 100 && mine.rung.length === mine.address.split("-").length)
  assert.equal(new Set(mine.frames).size, mine.frames.length - 1)
  assert.deepEqual(await watch(`/${mine.address}`, size, () => viewer.sitThrough()), mine)
})

test("such a film is also the same for a friend if it's called home with a request open", async () => {
  const size = [1280, 800]
  const mine = await watch("/?print=2&length=epic", size, `() => (${heckle})(300)`)
  assert.match(mine.address, /&call=300\.\d+$/)
  assert.equal(mine.rung.length, mine.address.split("-").length)
  assert.ok(Number(mine.rung.at(-1).match(/\d+$/)) > 300, "no request was open")
  assert.equal(new Set(mine.frames).size, mine.frames.length - 1)
  assert.deepEqual(await watch(`/${mine.address}`, size, () => viewer.sitThrough()), mine)
})
