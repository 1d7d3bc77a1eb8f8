// This runs in the tab before the page does. It gives the page a sound card that records, which is
// Chromium's own Web Audio rendering offline, and a clock that keeps step with that. So a recording
// is the same on every run, however busy the machine is.
window.studio = (() => {
  const sampleRate = 44100
  const step = 512 / sampleRate

  let tapeSeconds, card, rendering
  let isAwake = false, isStalled = false, isClicking = false, isHidden = false
  let pageSteps = 0, cardSteps = 0, lastTimer = 0
  const timers = new Map(), errors = []

  addEventListener("error", event => errors.push(event.message))
  addEventListener("unhandledrejection", event => errors.push(event.reason))
  console.error = (...words) => errors.push(words.join(" "))

  performance.now = () => 1000 * step * pageSteps
  window.setTimeout = (run, delay = 0) => {
    timers.set(++lastTimer, { run, due: performance.now() + Math.max(delay, isHidden ? 1000 : 0) })
    return lastTimer
  }
  window.requestAnimationFrame = draw => {
    return setTimeout(() => draw(performance.now()), isHidden ? Infinity : 250)
  }
  window.clearTimeout = window.cancelAnimationFrame = id => timers.delete(id)

  window.AudioContext = class extends OfflineAudioContext {
    constructor() {
      super(2, tapeSeconds * sampleRate, sampleRate)
      card = this
    }

    get state() { return isAwake && !isStalled ? "running" : "suspended" }
    get outputLatency() { return studio.latency }

    // A browser only allows sound during a click.
    async resume() { isAwake ||= isClicking }

    roll() {
      if (rendering) super.resume()
      else rendering = this.startRendering()
    }
  }

  // Lets the page finish what it has begun.
  const settle = () => scheduler.postTask(() => {})

  async function tick() {
    if (card?.state === "running") {
      // Aiming a sample short keeps rounding from carrying it into the next block.
      const stopped = card.suspend(++cardSteps * step - 1 / sampleRate)
      card.roll()
      await stopped
    }

    pageSteps += 1
    for (const [id, timer] of [...timers]) {
      if (timer.due <= performance.now() && timers.delete(id)) {
        timer.run()
        await settle()
      }
    }
  }

  function base64(samples) {
    const reader = new FileReader()
    reader.readAsDataURL(new Blob([samples]))
    return new Promise(resolve => (reader.onload = () => resolve(reader.result.split(",")[1])))
  }

  return {
    latency: 0,

    // A stalled card's clock stands still, so that time is left off the recording.
    stallCard() { isStalled = true },
    freeCard() { isStalled = false },

    // A hidden tab gets no frames, and its timers only fire once a second.
    hide() { isHidden = true },

    // The page's clock jumps ahead, and nothing runs meanwhile.
    sleep(seconds) { pageSteps += Math.round(seconds / step) },

    async wait(seconds) {
      for (let left = Math.round(seconds / step); left > 0; left -= 1) await tick()
    },

    async click(label) {
      const buttons = [...document.querySelectorAll("button")]
      isClicking = true
      buttons.find(button => button.textContent.includes(label)).click()
      await settle()
      isClicking = false
    },

    async setVolume(percent) {
      const slider = document.querySelector("[aria-label=Volume]")
      slider.value = percent
      slider.dispatchEvent(new Event("input", { bubbles: true }))
      await settle()
    },

    // Takes the steps, lets the page run on until the tape is full, and returns both its tracks
    // and whatever the steps saw.
    async record(seconds, steps) {
      tapeSeconds = seconds
      const seen = await steps()
      if (card?.state !== "running") throw new Error("the page didn't wake the sound card")
      while ((cardSteps + 2) * step < seconds) await tick()
      if (errors.length > 0) throw new Error(errors.join("\n"))

      card.roll()
      const tape = await rendering
      const tracks = await Promise.all([0, 1].map(track => base64(tape.getChannelData(track))))
      return { tracks, seen }
    },
  }
})()
