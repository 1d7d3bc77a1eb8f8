// This runs in the tab, and does what a viewer would.
window.viewer = {
  isAtTheEnd: () => eye.text(".the-end") !== "",

  // Lets the film run until "Changes rung" shows `frame`.
  async waitForFrame(frame) {
    while (eye.text("#changes") !== `${frame}`) await studio.wait(0.25)
  },

  async ask(order) {
    const field = document.querySelector("[aria-label='Request an order']")
    field.value = order
    field.dispatchEvent(new Event("input", { bubbles: true }))
    await studio.click("Ask")
  },

  // Sits through the film in a hidden tab, which is quick, and returns what it was. About once a
  // second, `heckle` is told which frame is in the gate.
  async sitThrough(heckle = () => {}) {
    const frames = []
    studio.hide()
    while (!viewer.isAtTheEnd()) {
      await studio.wait(1.02)
      const frame = Number(eye.text("#changes"))
      frames[frame] = eye.texts(".in_gate .bell").join("")
      await heckle(frame)
    }

    return { frames, burned: eye.text("#burned"), rung: eye.texts(".playbill li"), address: location.search }
  },
}
