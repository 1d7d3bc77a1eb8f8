#!/usr/bin/env node
// However long the sound takes to reach the ear, each bell gets there once, on its beat.
import assert from "node:assert/strict"
import { test } from "node:test"
import { strikes } from "./ear.mjs"
import { assertRung, due, record } from "./recorder.mjs"

const opening = "123456" + "124356"

// These go from a wire, through wireless headphones, to a loudspeaker across a network.
for (const lag of [0, 0.04, 0.15, 0.3, 0.6, 2]) {
  const plugIn = `() => (studio.latency = ${lag})`
  const sent = count => due(count) - lag

  test(`with a lag of ${lag} s, a pause only puts off the bells that are unsent`, async () => {
    // These fall early, midway and late in a beat, and twice in one.
    const pauses = [sent(1) + 0.04, sent(3) + 0.14, sent(5) + 0.25, sent(7) + 0.1, sent(7) + 0.2]
    const length = 0.5
    const { tape } = await record(sent(11) + pauses.length * length + 0.3, `async () => {
      for (const [count, time] of [${pauses}].entries()) {
        await studio.wait(time + count * ${length} - performance.now() / 1000)
        await studio.click("Pause")
        await studio.wait(${length})
        await studio.click("Play")
      }
    }`, plugIn)

    const delay = count => length * pauses.filter(time => time < sent(count)).length
    assertRung(strikes(tape), opening, count => sent(count) + delay(count))
  })

  test(`with a lag of ${lag} s, a hidden tab keeps time`, async () => {
    const { tape } = await record(sent(11) + 0.3, () => studio.hide(), plugIn)
    assertRung(strikes(tape), opening, sent)
  })

  test(`with a lag of ${lag} s, the bells that an interruption missed aren't rung late`, async () => {
    const start = sent(3) + 0.15
    const { tape } = await record(sent(11) - start + 0.8, `async () => {
      await studio.wait(0.5)
      studio.stallCard()
      await studio.wait(${start} - 0.5)
      studio.freeCard()
    }`, plugIn)
    assertRung(strikes(tape), opening.slice(4), count => 0.5 + sent(count + 4) - start)
  })

  test(`a lag of ${lag} s can come during a pause, and go during the ringing`, async () => {
    const { tape } = await record(due(11) + lag + 1.3, `async () => {
      await studio.wait(${due(1) + 0.15})
      await studio.click("Pause")
      studio.latency = ${lag}
      await studio.wait(1)
      await studio.click("Play")
      await studio.wait(1)
      studio.latency = 0
    }`)
    assert.equal(strikes(tape).map(strike => strike.bell).join("").slice(0, 12), opening)
  })
}
