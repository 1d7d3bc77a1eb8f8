text { fill: var(--paper); font: italic 21px var(--font-figures) }
