.sheet {
  position: relative;
  grid-area: sheet;
  align-self: start;
  aspect-ratio: 1;
  container-type: inline-size;
  background: var(--paper);
  box-shadow: 0 1px 2px rgb(58 44 37 / 0.3), 0 8px 24px rgb(58 44 37 / 0.18);
  user-select: none;
}

canvas {
  position: absolute;
  inset: 0;
  width: 100%;
  height: 100%;
}

#scene {
  cursor: crosshair;
  touch-action: none;
}

.caption {
  position: absolute;
  inset: auto 0 2.2%;
  width: fit-content;
  max-width: 94%;
  margin: 0 auto;
  padding: 0.2em 0.9em;
  background: rgb(251 246 234 / 0.92);
  font-size: clamp(0.8rem, 2.5cqw, 1.4rem);
  font-style: italic;
  text-align: center;
  pointer-events: none;
}
