#!/usr/bin/env node
// Records what the built page sends to the loudspeakers, and listens to it.
import assert from "node:assert/strict"
import { readFile } from "node:fs/promises"
import { after, test } from "node:test"
import { launch } from "./chromium.mjs"
import { level, peak, strikes } from "./ear.mjs"

const preamble = await readFile(new URL("studio.js", import.meta.url), "utf8")
const browser = await launch(process.env.SITE)
after(() => browser.close())

// Rolls print 1 and records it. `steps` and `setUp` run in the tab, where `studio` is.
async function record(seconds, steps = () => {}, setUp = () => {}) {
  const { tracks, seen } = await browser.evaluate("/?print=1", preamble, `
    studio.record(${seconds}, async () => {
      await (${setUp})()
      await studio.click("Roll the film")
      return (${steps})()
    })`)
  const decode = track => new Float32Array(new Uint8Array(Buffer.from(track, "base64")).buffer)
  return { tape: tracks.map(decode), seen }
}

// When the nth bell is due: six to an order, with a beat of rest after every second order.
const due = count => 3.2 + 0.29 * (count + Math.floor(count / 12))

function assertRung(heard, bells, timeOf = due) {
  assert.equal(heard.map(strike => strike.bell).join(""), bells.replaceAll(" ", ""))
  for (const [count, { time }] of heard.entries()) {
    assert.ok(Math.abs(time - timeOf(count)) < 0.03, `${time} should be ${timeOf(count)}`)
  }
}

test("a whole film", async film => {
  const { tape, seen } = await record(126, async () => {
    const orders = []
    await studio.wait(4)
    while (orders.length < 2 || orders.at(-1) !== orders[0]) {
      const bells = [...document.querySelectorAll(".in_gate .bell")]
      orders.push(bells.map(bell => bell.textContent).join(""))
      await studio.wait(1.885)
    }
    return orders
  })
  const heard = strikes(tape), closing = heard.slice(-6)

  await film.test("rings the orders in the gate, on the beat, and ends on the scale", () => {
    assertRung(heard.slice(0, -6), seen.slice(0, -1).join(" "))
    assert.deepEqual(closing.map(strike => strike.bell), [1, 2, 3, 4, 5, 6])
  })

  await film.test("has a low tremolo at the last way out, which stops for the rescue", () => {
    const rumble = from => level(tape, 116.54, from, from + 0.1)
    const cornered = rumble(heard.at(-12).time)
    assert.ok(cornered > 10 * rumble(due(6)) && cornered > 10 * rumble(closing[3].time))
  })

  await film.test("never clips", () => assert.ok(peak(tape) < 0.9))
})

test("the first take is heard before the tower, on faint handbells two octaves up", async () => {
  const { tape } = await record(5)
  assert.equal(peak(tape, 0, 1.6), 0)
  assert.ok(peak(tape) / 20 < peak(tape, 1.6, 3.2) && peak(tape, 1.6, 3.2) < peak(tape) / 2)
  assert.ok(level(tape, 2093, 1.61, 1.65) > 10 * level(tape, 1046.5, 1.61, 1.65))
})

test("a pause lets the last bell ring out, and holds back the rest", async () => {
  const { tape } = await record(11, async () => {
    await studio.wait(5.3)
    await studio.click("Pause")
    await studio.wait(3)
    await studio.click("Play")
  })
  assertRung(strikes(tape), "123456 124356 1245", count => due(count) + (count < 8 ? 0 : 3))

  const unpaused = await record(6)
  assert.ok(Math.abs(peak(tape, 5.3, 5.5) - peak(unpaused.tape, 5.3, 5.5)) < 0.001)
})

test("nothing more is rung from a film that has been abandoned", async () => {
  const { tape } = await record(9, async () => {
    await studio.wait(4.2)
    await studio.click("New film")
    await studio.click("Roll the film")
  })
  assertRung(strikes(tape), "1234 123456", count => (count < 4 ? due(count) : 4.2 + due(count - 4)))
})

test("a ringer's bell is brought forward, and the others can still be heard", async () => {
  const { tape } = await record(4.9, () => studio.click("The Vicar"))
  const heard = strikes(tape, 0.015)
  assertRung(heard, "123456")
  assert.ok(heard.every(strike => strike.bell === 3 || heard[2].force > 2 * strike.force))
})

test("each bell is heard from its ringer's side", async () => {
  const { tape: [left, right] } = await record(5)
  assert.ok(level([left], 1046.5, due(0), due(1)) > 1.5 * level([right], 1046.5, due(0), due(1)))
  assert.ok(level([right], 311.13, due(5), due(6)) > 1.5 * level([left], 311.13, due(5), due(6)))
})

test("the slider silences everything, and brings it back", async () => {
  const { tape } = await record(4.9, async () => {
    await studio.setVolume(0)
    await studio.wait(3.1)
    await studio.setVolume(100)
  })
  assert.ok(peak(tape, 0, 3) < 0.0001)
  assertRung(strikes(tape), "123456")
})

test("bells are sent early to headphones that lag", async () => {
  const { tape } = await record(4.6, undefined, () => (studio.latency = 0.25))
  assertRung(strikes(tape), "123456", count => due(count) - 0.25)
})

// In these, the sound card is slow to start, and the recording begins when it does.
const stallCard = () => studio.stallCard()

test("a late sound card joins in on the beat, and a pause before then doubles nothing", async () => {
  const plain = await record(1.5, async () => {
    await studio.wait(3.3)
    studio.freeCard()
  }, stallCard)
  const paused = await record(1.5, async () => {
    await studio.wait(3.3)
    await studio.click("Pause")
    await studio.click("Play")
    studio.freeCard()
  }, stallCard)

  for (const { tape } of [plain, paused]) {
    assertRung(strikes(tape), "23456", count => due(count + 1) - 3.3)
  }
  assert.ok(strikes(paused.tape)[0].force < 1.1 * strikes(plain.tape)[0].force)
})

test("a new film has none of the notes that the old one left waiting", async () => {
  // A bell fell due just before this, so it isn't enough to call off the notes that are to come.
  const { tape } = await record(4.9, async () => {
    await studio.wait(4.38)
    await studio.click("New film")
    studio.freeCard()
    await studio.click("Roll the film")
  }, stallCard)

  const heard = strikes(tape), plain = strikes((await record(4.9)).tape)
  assertRung(heard, "123456")
  assert.ok(heard.every((strike, count) => strike.force < 1.1 * plain[count].force))
})
