canvas {
  position: absolute;
  inset: 0;
  width: 100%;
  height: 100%;
  background: radial-gradient(ellipse at center, #0d2c42, #08192a);
  cursor: ns-resize;
  touch-action: none;
  -webkit-user-select: none;
  user-select: none;
}

/* On a phone, the measurements get a row above the map. */
@media (width < 56rem) {
  canvas {
    top: 2.75rem;
    height: calc(100% - 2.75rem);
  }
}
