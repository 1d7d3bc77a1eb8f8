// This runs in the tab, and reads the screen as a viewer would.
window.eye = (() => {
  // What lets clicks through can still hide things.
  const solid = new CSSStyleSheet()
  solid.replaceSync("* { pointer-events: auto !important }")
  document.adoptedStyleSheets.push(solid)

  function isOpaque(element) {
    if (element instanceof SVGElement) return !element.matches("svg, .wear *")
    const { backgroundColor, backgroundImage } = getComputedStyle(element)
    return backgroundColor !== "rgba(0, 0, 0, 0)" || backgroundImage !== "none"
  }

  function isInSight(element, letter) {
    const range = new Range()
    range.setStart(element.firstChild, letter)
    range.setEnd(element.firstChild, letter + 1)
    const { x, y, width, height } = range.getBoundingClientRect()
    const layers = document.elementsFromPoint(x + width / 2, y + height / 2)
    return layers.find(layer => layer === element || isOpaque(layer)) === element
  }

  return {
    // The text of all that matches, with a # for each letter that's covered or out of the window.
    read(selector) {
      const texts = [...document.querySelectorAll(selector)].map(element => {
        return element.textContent.replace(/\S/g, (ink, at) => (isInSight(element, at) ? ink : "#"))
      })
      return texts.join("")
    },
  }
})()
