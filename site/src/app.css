main {
  display: grid;
  grid-template:
    "title sea" auto
    "desk  sea" minmax(0, 1fr)
    "desk  controls" auto
    "desk  deck" auto
    "desk  levels" auto / 21.5rem minmax(0, 1fr);
  height: 100dvh;
  min-height: 34rem;
  max-width: none;
  margin: 0;
  padding: 0;
  background: var(--night);
}

header {
  grid-area: title;
  padding: 1.25rem 1.25rem 0.75rem;
}

h1 {
  margin: 0 0 0.25rem;
  color: var(--paper);
  font-size: 1.8rem;
  font-weight: 500;
}

header p {
  margin: 0;
  color: var(--muted-foreground);
}

.sea {
  grid-area: sea;
  position: relative;
  border-left: 1px solid var(--line);
}

.controls {
  grid-area: controls;
  display: flex;
  flex-wrap: wrap;
  align-items: center;
  justify-content: space-between;
  gap: 0.6rem 1rem;
  padding: 0.6rem 1rem;
  border: solid var(--line);
  border-width: 1px 0 1px 1px;
}

/* On a phone the map stays in view as the rest scrolls, and the paper comes soon after it. */
@media (width < 56rem) {
  main {
    grid-template:
      "title" auto
      "sea" var(--pinned-height)
      "guide" auto
      "drawing" auto
      "controls" auto
      "deck" auto
      "levels" auto
      "notes" auto / minmax(0, 1fr);
    height: auto;
  }

  /* Someone who was sent a take sees the caption and Replay together. */
  main.shared {
    grid-template-areas: "title" "sea" "guide" "deck" "drawing" "controls" "levels" "notes";
  }

  header { padding: 0.5rem 1rem }
  h1 { margin: 0; font-size: 1.5rem }
  header p { font-size: 0.75rem }

  .sea {
    position: sticky;
    top: 0;
    z-index: 2;
    background: var(--night);
  }

  .sea, .controls { border-left: 0 }
  .controls { justify-content: center }

  /* The switch and the volume share the row under the keys. */
  .controls > :global(.segmented) { order: 1 }
}

/* On its side, a phone has no room below the map. */
@media (35rem <= width < 56rem) and (orientation: landscape) {
  main {
    grid-template:
      "sea title" auto
      "sea guide" auto
      "sea drawing" auto
      "sea controls" auto
      "sea deck" auto
      "sea levels" auto
      "sea notes" auto / minmax(0, 1fr) 22.5rem;
  }

  main.shared {
    grid-template-areas:
      "sea title" "sea guide" "sea deck" "sea drawing" "sea controls" "sea levels" "sea notes";
  }

  .sea { height: 100svh }
}
