.playbill {
  position: absolute;
  inset: auto 0.8% 12.2% 50.8%;
  min-height: 27.8%;
  max-height: 86%;
  padding: 0.2em 0.5em 0.4em;
  display: flex;
  flex-direction: column;
  align-items: center;
  justify-content: center;
  gap: 0.2em;
  border: 4px double var(--faded);
  background: radial-gradient(#24221f, #080707 85%);
  font-size: 1.4cqw;
  text-align: center;
}

h2 { margin: 0; font-size: 1.6em; font-style: italic; font-weight: normal; line-height: 1.15 }
p { margin: 0 0 0.7em; color: var(--faded) }
.called { margin-top: -0.7em; color: var(--paper) }

/* The playbill grows upward for a long list of requests, and then the list scrolls. */
ul { display: flex; flex-wrap: wrap; justify-content: center; gap: 0 1em; overflow-y: auto; margin: -0.7em 0 0.2em; padding: 0; list-style: none }
li { margin: 0 }
li::before { content: "★ " / ""; color: var(--amber) }

.row { flex-wrap: nowrap; align-items: center; gap: 0.8em }
button { min-height: 0; height: auto; padding: 0.45em 0.8em; font-size: 1em; white-space: nowrap }
h2.the-end { font-size: 2.4em }
.segmented [aria-pressed="true"] { box-shadow: inset 0 0 0 1px var(--paper) }

@media (orientation: portrait) {
  /* Here it lengthens the screen instead, so that it doesn't hide the overview. */
  .playbill { position: relative; inset: auto; min-height: 36cqw; max-height: 90cqw; margin-top: -36cqw; border-radius: 14px; font-size: 3.5cqw }
  h2 { font-size: 1.25em }
  button { padding: 0.65em 0.6em }
}

/* Unlike the film, it has controls, so it follows the viewer's theme. */
@media (forced-colors: active) {
  .playbill { forced-color-adjust: auto; background: Canvas }
}
