.notes {
  display: grid;
  grid-template-columns: repeat(auto-fit, minmax(16rem, 1fr));
  gap: 1.5rem 3rem;
  margin-top: 0.6rem;
  padding: 2rem 0.75rem 3rem;
  border-top: 3px double #33302c;
}

h2 { margin: 0 0 0.4rem; font-size: 1.35rem; font-style: italic; font-weight: normal }
p { margin: 0; color: var(--faded); line-height: 1.55 }
