/* It's above the card's own button, so a press here never opens a trial, even if this is disabled. */
.pin-button {
  position: relative;
  grid-row: -2;
  z-index: 2;
  display: flex;
  align-items: center;
  gap: 0.5rem;
  width: fit-content;
  padding-top: 0.4rem;
}

button { flex: none }
small { color: var(--muted-foreground); font-size: 0.75rem; line-height: 1.15 }
