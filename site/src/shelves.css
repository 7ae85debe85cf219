.shelves {
  display: flex;
  flex-direction: column;
  grid-area: shelves;
  gap: 14px;
}

.shelf {
  display: grid;
  grid-template-columns: repeat(4, minmax(0, 1fr));
}

/* Each thing stands on its own length of the plank, which carries its label. */
button {
  display: flex;
  flex-direction: column;
  align-items: center;
  gap: 0;
  padding: 14px 0 0;
  border-radius: 0;
  background: none;
  cursor: pointer;
}

canvas {
  width: 50px;
  height: 50px;
  margin-bottom: -3px;
  transition: transform 0.15s;
}

span {
  width: 100%;
  padding: 2px 0;
  border-block: 1.5px solid var(--ink);
  background: #d5b27c;
  box-shadow: 0 4px 4px -1px rgb(58 44 37 / 0.25);
  font-size: 0.78rem;
  text-align: center;
  white-space: nowrap;
}

button:enabled:hover canvas {
  transform: translateY(-3px);
}

button[aria-pressed="true"] {
  background: radial-gradient(closest-side, var(--paper) 60%, transparent);
}

button[aria-pressed="true"] canvas {
  transform: translateY(-7px) rotate(-8deg) scale(1.08);
}

button[aria-pressed="true"] span {
  background: var(--beet);
  color: var(--paper);
}

.advice {
  min-height: 2.6em;
  margin: 4px 0 0;
}

@media (max-width: 700px), (max-width: 1100px) and (orientation: portrait) {
  .shelves {
    gap: 8px;
  }

  section + section .shelf {
    grid-template-columns: repeat(6, minmax(0, 1fr));
  }

  button {
    padding-top: 6px;
  }

  canvas {
    width: 34px;
    height: 34px;
  }
}
