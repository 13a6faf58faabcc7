.keys {
  display: flex;
  flex: 1 1 14rem;
  max-width: 22rem;
  gap: 3px;
}

button {
  flex: 1;
  min-width: 0;
  height: 2.5rem;
  border-radius: 6px;
  background: var(--paper);
  box-shadow: inset 0 -4px rgb(0 0 0 / 0.22);
  color: var(--ink);
  font-weight: 700;
  text-align: center;
  touch-action: none;
  -webkit-user-select: none;
  user-select: none;
}

button:hover { background: white }

button[aria-pressed="true"] {
  background: var(--melody);
  box-shadow: 0 0 14px var(--melody);
  translate: 0 2px;
}
