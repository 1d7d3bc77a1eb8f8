.screen {
  position: relative;
  overflow: hidden;
  container-type: inline-size;
  border-radius: 14px;
  background: #11100f;
  box-shadow: 0 0 0 1px #33302c, 0 0 70px #ffffff14;
  user-select: none;
}

svg { display: block; width: 100%; height: auto; text-anchor: middle; stroke-linejoin: round; will-change: opacity }
.action, .foreground { position: absolute; inset: 0 }
.foreground { pointer-events: none }

/* The dark closes in on the ringers as the tension mounts. */
.gloom {
  position: absolute;
  inset: 0 0 auto;
  height: var(--belfry-height);
  background: radial-gradient(50% 90% at 50% 68%, #00000014 25%, #000000a8);
  transition: opacity 1.5s;
}

/* Forced colors would replace the film's backgrounds, but not the paints that were chosen to go on them. */
@media (forced-colors: active) {
  .screen { forced-color-adjust: none; color: var(--paper) }
}
