.guide {
  grid-area: sea;
  z-index: 1;
  place-self: start;
  display: grid;
  gap: 0.5rem;
  width: 13.5rem;
  margin: 0.75rem;
  padding: 0.6rem 0.8rem 0.8rem;
  border-radius: 8px;
  background: var(--glass);
  pointer-events: none;
}

h2 {
  margin: 0;
  color: var(--paper);
  font-size: 1.5rem;
  font-weight: 500;
}

/* Every caption gets the same room, so that the button stays put. */
p {
  min-height: 4lh;
  margin: 0.15rem 0 0;
  color: #c5d2dc;
  font-size: 0.85rem;
  line-height: 1.35;
}

button { pointer-events: auto }

@media (width < 75rem) {
  .guide { width: 11rem }
  h2 { font-size: 1.25rem }
  p { font-size: 0.75rem }
}

@media (width < 56rem) {
  .guide {
    grid-area: guide;
    grid-template-columns: 1fr 8.5rem;
    align-items: center;
    width: 100%;
    margin: 0;
    padding: 0.5rem 1rem;
  }

  p { min-height: 3lh }
}
