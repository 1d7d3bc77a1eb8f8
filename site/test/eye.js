// This runs in the tab, and reads the screen as a viewer would.
window.eye = (() => {
  // What lets clicks through can still hide things.
  const solid = new CSSStyleSheet()
  solid.replaceSync("* { pointer-events: auto !important }")
  document.adoptedStyleSheets.push(solid)

  function isOpaque(element) {
    if (element instanceof SVGElement) return !element.matches("svg, .wear *")
    const { backgroundColor, backgroundImage } = getComputedStyle(element)
    return backgroundColor !== "rgba(0, 0, 0, 0)" || backgroundImage !== "none"
  }

  function boxOf(element, letter) {
    const range = new Range()
    range.setStart(element.firstChild, letter)
    range.setEnd(element.firstChild, letter + 1)
    return range.getBoundingClientRect()
  }

  // Whether the middle of a box that's part of `element` is in the window, and not covered.
  function isInSight(element, { x, y, width, height }) {
    const layers = document.elementsFromPoint(x + width / 2, y + height / 2)
    return layers.find(layer => layer === element || isOpaque(layer)) === element
  }

  const all = selector => [...document.querySelectorAll(selector)]

  return {
    isInSight,

    // These four go by what's drawn, whether or not it's covered. `text` is "" if nothing matches.
    texts: selector => all(selector).map(element => element.textContent),
    text: selector => document.querySelector(selector)?.textContent ?? "",
    boxes: selector => all(selector).map(element => element.getBoundingClientRect()),
    box: selector => document.querySelector(selector).getBoundingClientRect(),

    // The text of all that matches, with a # for each letter that's covered or out of the window.
    read(selector) {
      const texts = all(selector).map(element => {
        return element.textContent.replace(/\S/g, (ink, at) => (isInSight(element, boxOf(element, at)) ? ink : "#"))
      })
      return texts.join("")
    },

    // Takes a PNG of the window, in base64. Its `shades` lists the luminance of each pixel in a box,
    // darkest first, and raised so that the ratio of two is their contrast as WCAG defines it.
    async develop(png) {
      const image = await createImageBitmap(new Blob([Uint8Array.from(atob(png), byte => byte.charCodeAt())]))
      const paper = new OffscreenCanvas(image.width, image.height).getContext("2d", { willReadFrequently: true })
      paper.drawImage(image, 0, 0)
      const linear = level => (level <= 10 ? level / 3294.6 : ((level / 255 + 0.055) / 1.055) ** 2.4)
      return {
        shades({ x, y, width, height }) {
          const { data } = paper.getImageData(x, y, Math.ceil(width), Math.ceil(height))
          return Float64Array.from({ length: data.length / 4 }, (_, at) => {
            const [red, green, blue] = [...data.subarray(4 * at, 4 * at + 3)].map(linear)
            return 0.2126 * red + 0.7152 * green + 0.0722 * blue + 0.05
          }).sort()
        },
      }
    },
  }
})()
