svg {
  display: block;
  width: 100%;
  height: clamp(2.5rem, 8.5svh, 6rem);
  margin-top: 0.2rem;
  overflow: visible;
}

polyline, line {
  fill: none;
  vector-effect: non-scaling-stroke;
}

polyline {
  stroke: currentColor;
  stroke-width: 1.75;
  stroke-linejoin: round;
}

line { stroke: rgb(255 250 235 / 0.45) }
