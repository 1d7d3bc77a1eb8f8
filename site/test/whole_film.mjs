#!/usr/bin/env node
// Listens to a short film from start to finish.
import assert from "node:assert/strict"
import { test } from "node:test"
import { level, peak, strikes } from "./ear.mjs"
import { assertRung, due, record } from "./recorder.mjs"

test("a whole film", async film => {
  const { tape, seen } = await record(126, async () => {
    const orders = []
    await studio.wait(4)
    while (orders.length < 2 || orders.at(-1) !== orders[0]) {
      const bells = [...document.querySelectorAll(".in_gate .bell")]
      orders.push(bells.map(bell => bell.textContent).join(""))
      await studio.wait(1.885)
    }
    return orders
  })
  const heard = strikes(tape), closing = heard.slice(-6)

  await film.test("rings the orders in the gate, on the beat, and ends on the scale", () => {
    assertRung(heard.slice(0, -6), seen.slice(0, -1).join(" "))
    assert.deepEqual(closing.map(strike => strike.bell), [1, 2, 3, 4, 5, 6])
  })

  await film.test("has a low tremolo at the last way out, which stops for the rescue", () => {
    const rumble = from => level(tape, 116.54, from, from + 0.1)
    const cornered = rumble(heard.at(-12).time)
    assert.ok(cornered > 10 * rumble(due(6)) && cornered > 10 * rumble(closing[3].time))
  })

  await film.test("never clips", () => assert.ok(peak(tape) < 0.9))
})
