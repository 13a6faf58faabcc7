dl {
  position: absolute;
  top: 0.75rem;
  right: 0.75rem;
  display: grid;
  grid-template-columns: auto;
  gap: 0.5rem;
  margin: 0;
  padding: 0.6rem 0.8rem;
  border-radius: 8px;
  background: var(--glass);
  text-align: right;
  pointer-events: none;
}

dl > div { display: block }

dt {
  color: #b4c4d0;
  font-size: 0.7rem;
  letter-spacing: 0.08em;
  text-transform: uppercase;
}

dd {
  margin: 0;
  color: var(--paper);
  font: 1.4rem / 1.15 var(--font-heading);
  font-variant-numeric: lining-nums tabular-nums;
}

@media (width < 56rem) {
  dl {
    inset: 0 0 auto;
    padding: 0.3rem 1rem;
    border-radius: 0;
    display: flex;
    justify-content: space-between;
    text-align: center;
  }

  dd { font-size: 1rem }
}
