.deck {
  grid-area: deck;
  display: flex;
  flex-wrap: wrap;
  align-items: center;
  gap: 0.4rem 0.5rem;
  padding: 0.4rem 1rem;
  border: solid var(--line);
  border-width: 0 0 1px 1px;
  outline: none;
}

/* A button is as wide as its longest label, so that nothing moves when it's pressed. */
.record { width: 6.5rem }
.replay, .save { width: 8.5rem }

/* It fills from the left as the sound is made. */
.save {
  background-image: linear-gradient(var(--line), var(--line));
  background-repeat: no-repeat;
  font-variant-numeric: tabular-nums;
}

.record :global(svg) {
  color: var(--rhythm);
  fill: currentColor;
}

.record.on {
  background: var(--rhythm);
  color: var(--night);
}

.record.on :global(svg) { color: inherit }

.readout {
  position: relative;
  flex: 1 1 12rem;
  display: flex;
  justify-content: space-between;
  gap: 0.5rem;
  padding-inline: 0.5rem;
  color: var(--muted-foreground);
  font-size: 0.85rem;
  white-space: nowrap;
}

progress {
  position: absolute;
  inset: 100% 0.5rem auto;
  width: calc(100% - 1rem);
  height: 4px;
}

[role="timer"] {
  color: var(--paper);
  font-variant-numeric: tabular-nums;
}

@media (width < 56rem) {
  .deck {
    display: grid;
    grid-template-columns: minmax(8.25rem, auto) auto;
    border-left: 0;
  }

  /* At their usual size, the second row's labels would leave no room beside them at 360 wide. */
  button {
    padding-inline: 0.625rem;
    font-size: 0.875rem;
    white-space: normal;
  }

  .record, .replay, .save { width: auto }

  .readout {
    grid-area: 1 / span 2;
    margin-bottom: 0.25rem;
  }
}
