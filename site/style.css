@import "stet/look";

@palette { color: #9c2352; gray: warm }

:root {
  --font-sans: "Iowan Old Style", "Palatino Linotype", Palatino, Georgia, "Liberation Serif", serif;
  --font-heading: var(--font-sans);
  --font-size: 15px;
  --radius: 4px;
  --ink: #3a2c25;
  --faint-ink: #67544a;
  --paper: #fbf6ea;
  --wall: #e9dcc3;
  --rule: #c7b593;
  --beet: #9c2352;
}

html,
body {
  background: var(--wall);
}

h2 {
  margin: 0;
  color: var(--faint-ink);
  font-size: 0.72rem;
  letter-spacing: 0.14em;
  text-transform: uppercase;
}

.workshop {
  --sheet: min(100dvh - 32px, 100vw - 584px);
  display: grid;
  grid-template:
    "title sheet notes" auto
    "shelves sheet notes" minmax(min-content, calc(var(--sheet) - 150px))
    / 256px var(--sheet) 256px;
  gap: 12px 20px;
  place-content: center;
  min-height: 100dvh;
  padding: 16px;
  color: var(--ink);
  background: none;
  line-height: 1.3;
}

.workshop > header {
  grid-area: title;
}

.workshop > header p {
  margin: 8px 0 0;
}

/* Beside a small sheet, the buttons mustn't squeeze the notebook shut. */
.notes {
  display: flex;
  flex-direction: column;
  grid-area: notes;
  gap: 12px;
  max-height: max(var(--sheet), 360px);
}

h1 {
  margin: 0;
  font-size: 2.4rem;
  line-height: 1;
}

h1 span {
  display: block;
  color: var(--beet);
  font-size: 0.66em;
  font-style: italic;
  font-weight: 400;
}

/* On a narrower screen the notes go below the sheet. */
@media (max-width: 1100px) {
  .workshop {
    --sheet: clamp(min(328px, 100svh - 20px), 100dvh - 84px, 100vw - 324px);
    grid-template:
      "title sheet" auto
      "shelves sheet" auto
      "notes notes" auto
      / 256px var(--sheet);
  }

  .notes {
    max-height: none;
  }
}

@media (max-width: 700px), (max-width: 1100px) and (orientation: portrait) {
  .workshop {
    grid-template: "title" "sheet" "shelves" "notes" / minmax(0, 720px);
    padding: 10px;
  }

  /* A swipe on the sheet pours, so it leaves a strip at each end of the screen's longer side. */
  .workshop > div.sheet {
    justify-self: center;
    width: min(100%, 100svh - 20px, 100svmax - 128px);
  }

  h1 {
    font-size: 1.8rem;
  }

  h1 span {
    display: inline;
    font-size: 0.8em;
  }
}

/* On a phone the sheet stays in view, while the shelves and the notes scroll beneath it. */
@media (max-aspect-ratio: 3/5) and (max-width: 500px) {
  html {
    scroll-padding-top: 100vw;
  }

  .workshop {
    display: flex;
    flex-direction: column;
  }

  .workshop > header,
  .workshop > div.sheet {
    order: -1;
  }

  .workshop > div.sheet {
    position: sticky;
    top: 0;
    z-index: 1;
    width: 100%;
  }
}
