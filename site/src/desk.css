.desk, dl {
  display: flex;
  flex-wrap: wrap;
  align-items: center;
  justify-content: space-between;
  gap: 0.6rem 2.2rem;
  margin: 0;
}

.desk { padding: 0.7rem 0.5rem }
dt { color: var(--faded); font-size: 0.72rem; letter-spacing: 0.12em; text-transform: uppercase }
dd { display: flex; align-items: center; gap: 0.6rem; margin: 0; font: 1.3rem/1.3 var(--font-figures) }
.volume { display: flex; align-items: center; gap: 0.5rem; width: 8rem; color: var(--faded) }
.row { align-items: center; gap: 0.8rem }
.volume input { min-width: 0 }
button { min-width: 6.5rem }

@media (orientation: portrait) {
  .desk, .row { justify-content: center }
  dl { order: -1; width: 100%; column-gap: 1rem }
}
