@import "stet/look";

@palette { color: #d9cfb8; gray: warm; buttons: ink }

:root {
  /* The film is black and white, apart from what a colorist has tinted by hand. */
  --ink: #0c0b0a;
  --paper: #f1ede2;
  --faded: #aaa59a;
  --amber: #ffb95e;
  --crimson: #b81d24;

  --font-sans: "Iowan Old Style", "Palatino Linotype", Palatino, "Liberation Serif", Georgia, serif;
  --font-heading: var(--font-sans);
  --font-figures: "Times New Roman", "Liberation Serif", serif;
  --font-size: 1rem;
  --radius: 3px;
}

html, body, main { background: #070606; color: var(--paper) }

/* The screen is as large as it can be while the desks still fit under it. Its shape comes from layout.stet. */
main { width: min(100% - 1.5rem, max((100svh - 11.2rem) * var(--screen-shape), 40rem)); margin: 0 auto; padding: 0 }

h1 {
  margin: 0;
  padding: 0.8rem 0;
  font-size: clamp(0.95rem, 4vw, 1.25rem);
  font-weight: normal;
  letter-spacing: 0.28em;
  text-align: center;
  text-transform: uppercase;
}

@media (orientation: portrait) {
  main { width: min(100% - 0.5rem, max((100svh - 18rem) * var(--screen-shape), 24rem)) }
}

/* In a low window, his answer to a call takes the heading's place, so it's seen along with the rescue. */
@media (max-height: 36rem), (orientation: portrait) and (max-height: 48rem) {
  .answering-call { position: relative; --answer-height: 2.5rem }
  .answering-call h1 { height: var(--answer-height); padding: 0; overflow: hidden; opacity: 0 }
  .answering-call #answer { position: absolute; inset: 0 0 auto; min-height: var(--answer-height); justify-content: center; text-align: center }
  .answering-call #screen { max-width: calc((100svh - var(--answer-height)) * var(--screen-shape)); margin-inline: auto }

  @media (orientation: landscape) and (min-width: 36rem) { .answering-call { --answer-height: 1.5rem } }
}

/* These are the paints that every player is drawn with. */
svg .black { fill: var(--ink) }
svg .gray { fill: #4b4843 }
svg .white { fill: #f7f4ea }
svg .line { fill: none }
