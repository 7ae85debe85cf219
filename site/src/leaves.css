.leaves {
  width: min(96vw, 34rem);
  max-width: none;
  max-height: 96dvh;
  padding: 16px 16px 0;
  background: var(--wall);
  color: var(--ink);
  font-variant-numeric: lining-nums tabular-nums;
  scroll-padding-bottom: 4.5rem;
}

.leaves.wide {
  width: min(96vw, 56rem);
}

/* The takings and the buttons stay in view while a long book scrolls. */
.leaves > .row {
  position: sticky;
  bottom: 0;
  padding: 12px 0;
  background: var(--wall);
}

h3 {
  margin: 0 0 10px;
  outline: none;
  font-size: 1.6rem;
  font-variant-caps: small-caps;
  letter-spacing: 0.06em;
}

p, ol, li {
  margin: 0;
  padding: 0;
  list-style: none;
}

[role="alert"] {
  width: 100%;
  color: var(--beet);
}

.blank {
  padding: 28px 20px;
  background: var(--paper);
  font-style: italic;
  text-align: center;
}

.takings {
  font-size: 1.3rem;
  font-weight: 700;
}

.entry {
  display: grid;
  grid-template-columns: min(80px, 18vw) 1fr 2.9rem;
  gap: 10px;
  align-items: center;
  width: 100%;
  padding: 0 10px;
  border-bottom: 1px solid var(--rule);
  border-radius: 0;
  outline-offset: -2px;
  background: var(--paper);
  line-height: 1.25;
  text-align: left;
  cursor: pointer;
}

.entry:hover {
  background: #f3ead3;
}

.entry img {
  width: 100%;
  margin-block: 8px;
  aspect-ratio: 100 / 107;
  box-shadow: 0 1px 3px rgb(58 44 37 / 0.4);
}

.entry span {
  display: grid;
  padding-block: 8px;
}

/* The money has a ruled column of its own. */
.entry strong {
  align-content: center;
  height: 100%;
  border-left: 3px double var(--beet);
  font-size: 1.2rem;
  text-align: right;
}
