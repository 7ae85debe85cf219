.notebook {
  min-height: 0;
  overflow-y: auto;
  background: var(--paper);
  box-shadow: 0 1px 2px rgb(58 44 37 / 0.3);
  font-variant-numeric: lining-nums tabular-nums;
  scrollbar-width: thin;
  scroll-padding-bottom: 2rem;
}

.pages {
  display: grid;
  grid-template-columns: repeat(auto-fill, minmax(210px, 1fr));
  gap: 14px 24px;
  padding: 12px;
}

/* It lies over the foot of the notebook, and adds nothing to its length. */
p.more {
  position: sticky;
  bottom: 0;
  display: flex;
  align-items: center;
  justify-content: center;
  gap: 4px;
  height: 1.7rem;
  margin-top: -1.7rem;
  border-top: 1px solid var(--rule);
  background: var(--paper);
  box-shadow: 0 -8px 8px var(--paper);
  color: var(--beet);
  font-weight: 700;
}

dl, dd, h3, p {
  margin: 0;
}

dl {
  display: block;
}

dl div {
  display: flex;
  justify-content: space-between;
  padding-top: 3px;
  border-bottom: 1px dotted var(--rule);
}

dt {
  color: inherit;
  font: inherit;
}

h3 {
  font-size: 0.94rem;
}

.heading {
  display: flex;
  align-items: baseline;
  gap: 8px;
}

.take-down {
  flex: none;
  padding-inline: 6px;
  border: 1px solid var(--rule);
  background: var(--paper);
  color: var(--ink);
  font-size: 0.78rem;
}

.take-down:enabled:hover {
  border-color: var(--ink);
}

em {
  color: var(--beet);
  font-weight: 400;
}

em.sealed {
  color: #256b45;
}

p, small {
  color: var(--faint-ink);
  font-size: 0.82rem;
}

.hole {
  display: block;
  width: 100%;
  margin-top: 5px;
  padding: 2px 0 2px 8px;
  border-left: 3px solid #3f9a68;
  border-radius: 0;
  line-height: 1.2;
  text-align: left;
  cursor: pointer;
}

.hole.open {
  border-color: var(--beet);
}

/* The entries are still worth reading while he watches. */
.hole:disabled {
  opacity: 1;
  cursor: default;
}

.hole:enabled:hover {
  background: var(--wall);
}

.hole small {
  display: block;
}

blockquote {
  display: grid;
  margin: 6px 0;
  padding: 5px 8px;
  border: 0;
  background: #f3ead3;
  color: inherit;
}
