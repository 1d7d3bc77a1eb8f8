.desk, dl {
  display: flex;
  flex-wrap: wrap;
  align-items: center;
  justify-content: space-between;
  gap: 0.6rem 1.5rem;
  margin: 0;
}

.desk { padding: 0.7rem 0.5rem }
dt { color: var(--faded); font-size: 0.72rem; letter-spacing: 0.12em; text-transform: uppercase }
dd { display: flex; align-items: center; gap: 0.6rem; margin: 0; font: 1.3rem/1.3 var(--font-figures) }
.volume { display: flex; align-items: center; gap: 0.5rem; width: 7rem; color: var(--faded) }
.row { align-items: center; gap: 0.6rem }
.volume input { min-width: 0 }
button { min-width: 5.5rem }

.doors { display: flex; gap: 3px }
.door { width: 13px; height: 20px; border: 1px solid #57534d; border-radius: 7px 7px 0 0; transition: background 0.3s }
.door.open { background: var(--paper) }
.cornered .open { background: var(--amber); box-shadow: 0 0 10px var(--amber) }
#ways-out { min-width: 2.6em }

/* The doors bring their own darkness, so that in a light theme too it's the lit ones that are bright. */
@media (forced-colors: active) {
  .doors { forced-color-adjust: none; padding: 3px; border-radius: var(--radius); background: var(--ink) }
  .door { border-color: var(--faded) }
}

@media (orientation: portrait) {
  .desk, .row { justify-content: center }
  .row { flex: 1; gap: 0.4rem }
  button { min-width: 4.2rem; padding-inline: 0.6rem }
  .volume { flex: 1 1 5.5rem; width: 0; max-width: 8rem }
  dl { order: -1; width: 100%; column-gap: 0.4rem; text-align: center }
  dl > :first-child { width: 100% }
  dt { letter-spacing: 0.04em }
  dd { justify-content: center }
}
