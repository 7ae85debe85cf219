.sheet {
  position: relative;
  grid-area: sheet;
  align-self: start;
  aspect-ratio: 1;
  container-type: inline-size;
  background: var(--paper);
  box-shadow: 0 1px 2px rgb(58 44 37 / 0.3), 0 8px 24px rgb(58 44 37 / 0.18);
  user-select: none;
}

canvas {
  position: absolute;
  inset: 0;
  width: 100%;
  height: 100%;
}

#scene {
  cursor: crosshair;
  touch-action: none;
}

.caption {
  position: absolute;
  inset: auto 0 2.2%;
  width: fit-content;
  max-width: 94%;
  margin: 0 auto;
  padding: 0.2em 0.9em;
  background: rgb(251 246 234 / 0.92);
  font-size: clamp(0.8rem, 2.5cqw, 1.4rem);
  font-style: italic;
  text-align: center;
  pointer-events: none;
}

.caption:empty {
  padding: 0;
}

.late {
  position: absolute;
  inset: auto 0 14%;
  display: grid;
  width: fit-content;
  margin: 0 auto;
  padding: 0.4em 0.9em;
  border: 1.5px solid var(--beet);
  background: var(--paper);
  color: var(--beet);
  font-size: clamp(0.85rem, 2.5cqw, 1.4rem);
  text-align: center;
  pointer-events: none;
}

.speech {
  position: absolute;
  right: 2%;
  bottom: 73.5%;
  display: grid;
  gap: 0.25em;
  width: max(27.5%, 12rem);
  padding: 0.6em 0.8em;
  border: 1.5px solid var(--ink);
  border-radius: 14px 18px 12px 20px;
  background: #fffdf6;
  font-size: clamp(0.7rem, 2.1cqw, 1.2rem);
  line-height: 1.15;
  pointer-events: none;
}

.speech.lengthy {
  width: max(48%, 19rem);
}

.speech.countdown {
  width: max(22%, 7.5rem);
  font-size: clamp(0.85rem, 2.8cqw, 1.5rem);
  font-variant-numeric: lining-nums tabular-nums;
  text-align: center;
}

.speech::after {
  content: "";
  position: absolute;
  right: 11cqw;
  bottom: -8px;
  width: 14px;
  height: 14px;
  border: solid var(--ink);
  border-width: 0 1.5px 1.5px 0;
  background: inherit;
  transform: skewX(25deg) rotate(45deg);
}

.speech small {
  color: var(--faint-ink);
  font-size: 0.85em;
}

.speech strong {
  font-size: 1.15em;
}

.speech span {
  font-style: italic;
}
