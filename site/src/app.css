main {
  display: grid;
  grid-template:
    "title sea" auto
    "desk  sea" minmax(0, 1fr)
    "desk  controls" auto
    "desk  deck" auto
    "desk  levels" auto / 21.5rem minmax(0, 1fr);
  height: 100dvh;
  min-height: 34rem;
  max-width: none;
  margin: 0;
  padding: 0;
  background: var(--night);
}

header {
  grid-area: title;
  padding: 1.25rem 1.25rem 0.75rem;
}

h1 {
  margin: 0 0 0.25rem;
  color: var(--paper);
  font-size: 1.8rem;
  font-weight: 500;
}

header p {
  margin: 0;
  color: var(--muted-foreground);
}

.sea {
  grid-area: sea;
  position: relative;
  border-left: 1px solid var(--line);
}

.controls {
  grid-area: controls;
  display: flex;
  flex-wrap: wrap;
  align-items: center;
  justify-content: space-between;
  gap: 0.6rem 1rem;
  padding: 0.6rem 1rem;
  border: solid var(--line);
  border-width: 1px 0 1px 1px;
}

@media (width < 56rem) {
  main {
    grid-template: "title" auto "sea" max(52svh, 16rem) "guide" auto "controls" auto "deck" auto "levels" auto "desk" auto / minmax(0, 1fr);
    height: auto;
  }

  header { padding: 0.75rem 1rem }
  .sea, .controls { border-left: 0 }
  .controls { justify-content: center }
}
