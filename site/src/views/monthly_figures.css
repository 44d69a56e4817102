.monthly {
  display: grid;
  grid-template-columns: repeat(12, minmax(0, 1fr));
  gap: 0.75rem 0.25rem;
  width: 100%;
}

.monthly > div { display: grid; justify-items: center; gap: 0.25rem }

input[type="range"] {
  width: 1.5rem;
  height: 7rem;
  writing-mode: vertical-lr;
  direction: rtl;
  accent-color: var(--growth-ink);
}

input[type="number"] { width: 100%; padding-inline: 0; text-align: center; appearance: textfield }
input::-webkit-inner-spin-button { display: none }

@media (width < 40rem) {
  .monthly { grid-template-columns: repeat(6, minmax(0, 1fr)) }
  input[type="range"] { height: 4.5rem }
}
