#!/usr/bin/env node
// Listens to the opening of a film, while the controls are used or the sound card misbehaves.
import assert from "node:assert/strict"
import { test } from "node:test"
import { level, peak, strikes } from "./ear.mjs"
import { assertRung, due, record } from "./recorder.mjs"

test("the first take is heard before the tower, on faint handbells two octaves up", async () => {
  const { tape } = await record(5)
  assert.equal(peak(tape, 0, 1.6), 0)
  assert.ok(peak(tape) / 20 < peak(tape, 1.6, 3.2) && peak(tape, 1.6, 3.2) < peak(tape) / 2)
  assert.ok(level(tape, 2093, 1.61, 1.65) > 10 * level(tape, 1046.5, 1.61, 1.65))
})

test("a pause lets the last bell ring out, and holds back the rest", async () => {
  const { tape } = await record(11, async () => {
    await studio.wait(5.3)
    await studio.click("Pause")
    await studio.wait(3)
    await studio.click("Play")
  })
  assertRung(strikes(tape), "123456 124356 1245", count => due(count) + (count < 8 ? 0 : 3))

  const unpaused = await record(6)
  assert.ok(Math.abs(peak(tape, 5.3, 5.5) - peak(unpaused.tape, 5.3, 5.5)) < 0.001)
})

test("nothing more is rung from a film that has been abandoned", async () => {
  const { tape } = await record(9, async () => {
    await studio.wait(4.2)
    await studio.click("New film")
    await studio.click("Roll the film")
  })
  assertRung(strikes(tape), "1234 123456", count => (count < 4 ? due(count) : 4.2 + due(count - 4)))
})

test("a ringer's bell is brought forward, and the others can still be heard", async () => {
  const { tape } = await record(4.9, () => studio.click("The Vicar"))
  const heard = strikes(tape, 0.015)
  assertRung(heard, "123456")
  assert.ok(heard.every(strike => strike.bell === 3 || heard[2].force > 2 * strike.force))
})

test("each bell is heard from its ringer's side", async () => {
  const { tape: [left, right] } = await record(5)
  assert.ok(level([left], 1046.5, due(0), due(1)) > 1.5 * level([right], 1046.5, due(0), due(1)))
  assert.ok(level([right], 311.13, due(5), due(6)) > 1.5 * level([left], 311.13, due(5), due(6)))
})

test("the slider silences everything, and brings it back", async () => {
  const { tape } = await record(4.9, async () => {
    await studio.setVolume(0)
    await studio.wait(3.1)
    await studio.setVolume(100)
  })
  assert.ok(peak(tape, 0, 3) < 0.0001)
  assertRung(strikes(tape), "123456")
})

test("bells are sent early to headphones that lag", async () => {
  const { tape } = await record(4.6, undefined, () => (studio.latency = 0.25))
  assertRung(strikes(tape), "123456", count => due(count) - 0.25)
})

test("with headphones that lag, a pause doesn't ring a bell twice", async () => {
  const { tape } = await record(6.1, async () => {
    await studio.wait(3.7)
    await studio.click("Pause")
    await studio.wait(1.5)
    await studio.click("Play")
  }, () => (studio.latency = 0.25))
  assertRung(strikes(tape), "123456", count => due(count) - 0.25 + (count < 3 ? 0 : 1.5))
})

test("the bells keep time in a hidden tab", async () => {
  const { tape } = await record(10.5, () => studio.hide())
  assertRung(strikes(tape), "123456 124356 124536 125436")
})

// In the next two, the sound card is slow to start, and the recording begins when it does.
const stallCard = () => studio.stallCard()

test("a late sound card joins in on the beat, and a pause before then doubles nothing", async () => {
  const plain = await record(1.5, async () => {
    await studio.wait(3.3)
    studio.freeCard()
  }, stallCard)
  const paused = await record(1.5, async () => {
    await studio.wait(3.3)
    await studio.click("Pause")
    await studio.click("Play")
    studio.freeCard()
  }, stallCard)

  for (const { tape } of [plain, paused]) {
    assertRung(strikes(tape), "23456", count => due(count + 1) - 3.3)
  }
  assert.ok(strikes(paused.tape)[0].force < 1.1 * strikes(plain.tape)[0].force)
})

test("a new film has none of the notes that the old one left waiting", async () => {
  // A bell fell due just before this, so it isn't enough to call off the notes that are to come.
  const { tape } = await record(4.9, async () => {
    await studio.wait(4.38)
    await studio.click("New film")
    studio.freeCard()
    await studio.click("Roll the film")
  }, stallCard)

  const heard = strikes(tape), plain = strikes((await record(4.9)).tape)
  assertRung(heard, "123456")
  assert.ok(heard.every((strike, count) => strike.force < 1.1 * plain[count].force))
})

test("after the sound card is interrupted, the bells that it missed aren't rung late", async () => {
  const { tape } = await record(5.4, async () => {
    await studio.wait(3.55)
    studio.stallCard()
    await studio.wait(3.25)
    studio.freeCard()
  })
  assertRung(strikes(tape), "12 124536", count => (count < 2 ? due(count) : due(count + 10) - 3.25))
})

test("after the device has slept, the old notes aren't rung on top of the new", async () => {
  const { tape } = await record(5.4, async () => {
    await studio.wait(3.6)
    studio.sleep(60)
  })

  // The film goes on from as far as it was ready, which is just into its second order.
  assert.deepEqual(strikes(tape).map(strike => strike.bell), [1, 2, 2, 4, 3, 5, 6])
})

test("a brief interruption loses none of the bells that come after it", async () => {
  const { tape } = await record(4.7, async () => {
    await studio.wait(2.9)
    studio.stallCard()
    await studio.wait(0.15)
    studio.freeCard()
  })
  assertRung(strikes(tape), "123456", count => due(count) - 0.15)
})
