.ladder {
  grid-area: levels;
  display: grid;
  grid-template: ". bands" auto "legend rail" auto / auto minmax(0, 1fr);
  padding: 0.6rem 1rem;
  border-left: 1px solid var(--line);
  container-type: inline-size;
}

.melody { --role: var(--melody) }
.rhythm { --role: var(--rhythm) }
.tone { --role: var(--tone) }
.too_slow, .too_fast, .silenced { --role: var(--unheard) }

.bands {
  grid-area: bands;
  display: flex;
}

.band {
  padding: 0 0.35rem 1.2rem;
  border-bottom: 2px solid var(--role);
  background: linear-gradient(transparent, color-mix(in srgb, var(--role) 12%, transparent));
  color: var(--role);
}

.band.too_slow, .band.too_fast {
  padding-inline: 0;
  border-bottom-style: dotted;
  background: none;
}

h2 {
  margin: 0;
  color: inherit;
  font: 600 0.7rem / 1.4 var(--font-sans);
  letter-spacing: 0.08em;
  text-align: center;
  text-transform: uppercase;
}

.too_slow h2, .too_fast h2 {
  font-weight: 400;
  letter-spacing: 0;
  text-transform: none;
}

.legend, .rail { margin-top: -1.2rem }

.legend {
  grid-area: legend;
  display: grid;
  align-content: start;
  padding: 0.35rem 0.4rem 0 0;
  color: var(--unheard);
}

.legend b { font-weight: 400 }

.rail {
  grid-area: rail;
  position: relative;
  height: 4.2rem;
  overflow: clip;
  mask-image: linear-gradient(to right, transparent, black 1%, black 99%, transparent);
}

b {
  font-size: 0.75rem;
  line-height: 1.6rem;
  margin-bottom: 0.15rem;
}

/* In any font, the digits are narrow enough for the longest counts to fit side by side at 1280 px. */
small {
  color: inherit;
  font-size: 0.6875rem;
  font-size-adjust: ch-width 0.556;
  font-variant-numeric: tabular-nums;
  line-height: 1rem;
  white-space: nowrap;
}

.gauge {
  position: absolute;
  display: grid;
  visibility: hidden;
}

.rung {
  position: absolute;
  inset-block: 0.35rem 0.1rem;
  display: grid;
  align-content: start;
  justify-items: center;
  gap: 0;
  width: auto;
  color: var(--role);
  opacity: 1;
  translate: -50%;

  /* On a phone, a rung's figures make it wide enough to lie over its neighbors' numbers. */
  pointer-events: none;
}

.rung > * { pointer-events: auto }

.rung b {
  position: relative;
  width: var(--circle);
  margin-block: calc(0.8rem - var(--circle) / 2) calc(0.95rem - var(--circle) / 2);
  border-radius: 50%;
  font-size: min(0.75rem, 0.6 * var(--circle));
  font-size-adjust: ch-width 0.556;
  line-height: var(--circle);
  background: var(--role);
  color: var(--night);
  text-align: center;
  transition: background-color 0.4s;
}

.rung b.long { font-size: min(0.75rem, 0.5 * var(--circle)) }

/* A finger needs more to aim at than a shrunken circle. */
.rung b::after {
  content: "";
  position: absolute;
  inset: -0.3rem 0;
}

.rung:is(.too_slow, .too_fast, .silenced) b {
  background: var(--night);
  box-shadow: inset 0 0 0 1px var(--role);
  color: var(--role);
}

.rung:is(:enabled:hover, [aria-pressed="true"]) b {
  outline: 2px solid var(--paper);
  outline-offset: min(2px, var(--apart) - var(--circle) - 3px);
}

@container (width < 50rem) {
  .legend { display: none }
  small { font-size: 0.625rem }
}

@media (width < 56rem) {
  .ladder { border-left: 0 }
}
