.sheet {
  position: relative;
  grid-area: sheet;
  align-self: start;
  aspect-ratio: 1;
  background: var(--paper);
  box-shadow: 0 1px 2px rgb(58 44 37 / 0.3), 0 8px 24px rgb(58 44 37 / 0.18);
  user-select: none;
}

canvas {
  position: absolute;
  inset: 0;
  width: 100%;
  height: 100%;
}

#scene {
  cursor: crosshair;
  touch-action: none;
}
