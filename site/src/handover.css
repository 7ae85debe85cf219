.question {
  width: min(94vw, 26rem);
}

.question h3 {
  margin: 0;
  font-size: 1.2rem;
}

.question > p,
.question > label {
  margin: 10px 0 14px;
}

.settlement {
  width: min(96vw, 56rem);
  max-width: none;
  max-height: 96dvh;
  padding: 16px 16px 0;
  background: var(--wall);
}

/* The buttons stay in view while a long receipt scrolls. */
.settlement > .row {
  position: sticky;
  bottom: 0;
  padding: 12px 0;
  background: var(--wall);
}

.saving {
  flex: 1 1 14rem;
  margin: 0;
  color: var(--faint-ink);
  font-style: italic;
}

.saving.failed {
  color: var(--beet);
  font-style: normal;
  font-weight: 700;
}
