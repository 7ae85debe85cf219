.slip {
  display: grid;
  grid-template-columns: repeat(auto-fit, minmax(min(100%, 20rem), 1fr));
  gap: 16px;
  align-items: start;
  color: var(--ink);
  outline: none;
  scroll-margin: 16px;
}

/* It has a printed border, and is torn from a pad along its foot. */
.paper {
  display: grid;
  gap: 12px;
  padding: 22px 22px 28px;
  background: var(--paper);
  outline: 3px double var(--rule);
  outline-offset: -11px;
  font-variant-numeric: lining-nums tabular-nums;
  line-height: 1.3;
  mask: conic-gradient(from -45deg at bottom, black 90deg, transparent 0) 50% 100% / 10px 5px repeat-x,
    linear-gradient(black, black) 0 0 / 100% calc(100% - 5px) no-repeat;
}

header {
  padding-bottom: 8px;
  border-bottom: 3px double var(--ink);
  text-align: center;
}

h3 {
  font-size: 1.9rem;
  font-variant-caps: small-caps;
  letter-spacing: 0.08em;
}

h3, p, dl, dd {
  margin: 0;
}

header p,
.remark {
  font-style: italic;
}

dl {
  display: block;
}

dl div {
  display: flex;
  justify-content: space-between;
  gap: 12px;
  padding-top: 3px;
  border-bottom: 1px dotted var(--rule);
}

dt {
  color: inherit;
  font: inherit;
}

dd {
  font-style: italic;
  text-align: right;
}

.failed,
.remark {
  color: var(--beet);
}

blockquote {
  display: grid;
  margin: 0;
  padding: 0;
  border: 0;
  color: inherit;
  text-align: center;
}

dl .total {
  border-top: 1px solid var(--ink);
  border-bottom: 3px double var(--ink);
  font-size: 1.3rem;
  font-weight: 700;
}

.stamp {
  justify-self: end;
  padding: 2px 10px;
  border: 2px solid;
  border-radius: 3px;
  color: var(--beet);
  font-weight: 700;
  letter-spacing: 0.1em;
  text-transform: uppercase;
  rotate: -4deg;
}

img {
  width: 100%;
  aspect-ratio: 100 / 107;
  box-shadow: 0 1px 4px rgb(58 44 37 / 0.4);
}
