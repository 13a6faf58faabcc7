svg {
  display: block;
  width: 100%;
  max-width: 4rem;
  height: auto;
  margin-inline: auto;
}

polygon {
  fill: #3b5239;
  fill-rule: evenodd;
  stroke: #d5dfc4;
  stroke-width: 0.75;
  stroke-linejoin: round;
  vector-effect: non-scaling-stroke;
}
