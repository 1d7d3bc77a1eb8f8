/* A ringer can still be clicked through a card. */
.cards { position: absolute; inset: 0 0 auto; height: var(--belfry-height); font-size: 1.5cqw; pointer-events: none }

.title-card {
  display: flex;
  flex-direction: column;
  align-items: center;
  justify-content: center;
  gap: 0.8em;
  height: 100%;
  padding: 0 2.5em;
  outline: 0.35em double var(--faded);
  outline-offset: -1.1em;
  background: radial-gradient(#24221f, #080707 75%);
  text-align: center;
  animation: fade-in 0.2s;
}

p { margin: 0; font-style: italic; line-height: 1.2; text-shadow: 0 0 0.4em #ffffff55; text-wrap: balance }
.prologue { max-width: 21em; font-size: 2.1em }
.gasp, .saved { font-size: 4.6em }
.request { max-width: 7.5em; font-size: 4em }
.flourish { flex: none; width: 11em; fill: none; stroke: var(--faded); stroke-width: 1.5 }

@keyframes fade-in { from { opacity: 0 } }

/* This leaves room for a villain beside the words. */
@media (orientation: landscape) {
  .gasp { max-width: 46cqw }
}

@media (orientation: portrait) {
  .cards { font-size: 2.7cqw }
}
