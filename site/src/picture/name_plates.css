div { position: absolute; inset: 0 0 auto; display: flex; height: var(--belfry-height); margin: 0 auto }

button { display: flex; flex: 1; align-items: end; justify-content: center; min-width: 0; height: 100%; padding: 0 0 0.3cqw; cursor: pointer }
button, button:hover, button[aria-pressed="true"] { background: none; box-shadow: none }
button:focus-visible { outline-offset: -2px }

.plate {
  padding: 0 0.6em;
  border-radius: 2px;
  background: #0c0b0ad9;
  color: var(--paper);
  font: max(1.1cqw, 0.7rem) / 1.4 var(--font-figures);
  white-space: nowrap;
}

.name { margin-left: 0.4em; font-style: italic }

@media (hover: hover) {
  button:hover .plate { background: var(--paper); color: var(--ink) }
}

button[aria-pressed="true"] .plate { background: var(--crimson); color: #fff }

@container (width < 62rem) {
  .name { display: none }
}
