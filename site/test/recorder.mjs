// Plays the built page, for the scripts here to listen to or watch.
import assert from "node:assert/strict"
import { readFile } from "node:fs/promises"
import { after } from "node:test"
import { launch } from "./chromium.mjs"

const source = file => readFile(new URL(file, import.meta.url), "utf8")
const [studio, eye, viewer] = await Promise.all(["studio.js", "eye.js", "viewer.js"].map(source))
const browser = await launch(process.env.SITE)
after(() => browser.close())

// Rolls a film and records it. `steps` and `setUp` run in the tab, where `studio` is.
export async function record(seconds, steps = () => {}, setUp = () => {}, address = "/?print=1") {
  const { tracks, seen } = await browser.evaluate(address, studio, `
    studio.record(${seconds}, async () => {
      await (${setUp})()
      await studio.click("Roll the film")
      return (${steps})()
    })`)
  const decode = track => new Float32Array(new Uint8Array(Buffer.from(track, "base64")).buffer)
  return { tape: tracks.map(decode), seen }
}

// Rolls a film without its sound, and returns what `steps` saw. They have `studio`, `eye` and `viewer`.
export function watch(address, windowSize, steps, options) {
  const silent = [studio, eye, viewer, "delete window.AudioContext"].join("\n")
  return browser.evaluate(address, silent, `studio.click("Roll the film").then(${steps})`, windowSize, options)
}

// When the nth bell is due: six to an order, with a beat of rest after every second order.
export const due = count => 3.2 + 0.29 * (count + Math.floor(count / 12))

export function assertRung(heard, bells, timeOf = due) {
  assert.equal(heard.map(strike => strike.bell).join(""), bells.replaceAll(" ", ""))
  for (const [count, { time }] of heard.entries()) {
    assert.ok(Math.abs(time - timeOf(count)) < 0.03, `${time} should be ${timeOf(count)}`)
  }
}
