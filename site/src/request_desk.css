.request-desk, form, .favorites { display: flex; align-items: center; gap: 0.4rem }
.request-desk { flex-wrap: wrap; column-gap: 0.8rem; padding: 0 0.5rem 0.4rem }
form { margin: 0 }
input { width: 9.5rem }
button { white-space: nowrap }

/* It has room for two lines, so that nothing moves when he answers. */
p { display: flex; flex: 1 1 18rem; align-items: center; min-height: 2.5em; margin: 0; font-style: italic; line-height: 1.25 }

@media (orientation: portrait) {
  form, .favorites { flex: 1 1 auto }
  input, .favorites button { flex: 1 1 auto }
  .favorites button { padding-inline: 0.3rem }

  /* Below the controls, it could be behind the keyboard or out of the window. */
  p { order: -1; flex-basis: 100%; justify-content: center; text-align: center }
}
