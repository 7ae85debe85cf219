.keepsake {
  width: min(94vw, max(27rem, (100dvh - 130px) * 0.93));
  max-width: none;
  max-height: 98dvh;
  padding: 16px;
  background: var(--wall);
}

canvas {
  display: block;
  width: 100%;
  height: auto;
  margin-bottom: 12px;
  box-shadow: 0 1px 4px rgb(58 44 37 / 0.4);
}
