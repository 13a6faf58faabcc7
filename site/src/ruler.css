dl {
  position: absolute;
  top: 1rem;
  right: 1.25rem;
  display: grid;
  grid-template-columns: auto;
  gap: 0.5rem;
  margin: 0;
  text-align: right;
  text-shadow: var(--halo);
  pointer-events: none;
}

dl > div { display: block }

dt {
  color: #b4c4d0;
  font-size: 0.7rem;
  letter-spacing: 0.08em;
  text-transform: uppercase;
}

dd {
  margin: 0;
  color: var(--paper);
  font: 1.4rem / 1.15 var(--font-heading);
  font-variant-numeric: lining-nums tabular-nums;
}

@media (width < 56rem) {
  dl {
    inset: 0.5rem 1rem auto;
    display: flex;
    justify-content: space-between;
    text-align: center;
  }

  dd { font-size: 1rem }
}
