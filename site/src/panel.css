aside {
  grid-area: desk;
  justify-self: center;
  width: min(100%, 28rem);
  padding: 0 1.25rem 1rem;
  overflow-y: auto;
  scrollbar-width: thin;
}

.heading {
  display: flex;
  align-items: center;
  min-height: 2.25rem;
}

h2 {
  flex: 1;
  margin: 0;
  color: var(--paper);
  font-size: 1.2rem;
  font-weight: 500;
}

.hint {
  min-height: 2lh;
  margin: 0.5rem 0;
  color: var(--muted-foreground);
  font-size: 0.8rem;
  line-height: 1.35;
}

.complaint { color: var(--rhythm) }

.presets, .growth {
  display: grid;
  grid-auto-columns: minmax(0, 1fr);
  grid-auto-flow: column;
  gap: 2px;
  margin: 0 0 0.75rem;
  padding: 0;
  color: var(--muted-foreground);
  font-size: 0.72rem;
  list-style: none;
}

.presets button {
  display: block;
  padding: 0.3rem 0.2rem;
  border-radius: 8px;
  color: inherit;
  font: inherit;
  text-align: center;
}

.presets button:hover { background: var(--muted) }

.presets button[aria-pressed="true"] {
  background: var(--accent);
  color: var(--melody);
}

.growth li {
  margin: 0;
  text-align: center;
}

.share { width: 100% }

.legend {
  margin: 1rem 0;
  color: var(--muted-foreground);
  font-size: 0.85rem;
  line-height: 1.45;
}

.melody { color: var(--melody) }
.rhythm { color: var(--rhythm) }
.tone { color: var(--tone) }

@media (width < 56rem) {
  aside { display: contents }

  .drawing, .notes {
    justify-self: center;
    width: min(100%, 28rem);
    padding-inline: 1.25rem;
  }

  .drawing { grid-area: drawing }

  .notes {
    grid-area: notes;
    padding-bottom: 1rem;
  }
}
