@import "stet/look";

@palette { color: #9c2352; gray: warm }

.sheet {
  position: relative;
  width: 780px;
  aspect-ratio: 1;
  background: #fbf6ea;
}

.sheet canvas {
  position: absolute;
  inset: 0;
  width: 100%;
  height: 100%;
}
