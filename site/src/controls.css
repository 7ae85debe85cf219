.controls {
  display: grid;
  grid-template-columns: 1fr 1fr;
  gap: 6px;
}

button {
  gap: 5px;
  padding-inline: 4px;
  font-size: 0.9rem;
}

button:not(.primary) {
  border-color: var(--rule);
  background: var(--paper);
  color: var(--ink);
}

button:not(.primary):enabled:hover {
  border-color: var(--ink);
}

.primary {
  grid-column: 1 / -1;
  min-height: 2.8rem;
  font-size: 1.15rem;
}

.keep {
  grid-column: 1 / -1;
}

@media (min-width: 701px) and (max-width: 1100px) {
  .controls {
    grid-template-columns: repeat(4, 1fr);
  }

  .primary,
  .keep {
    grid-column: auto;
  }
}
