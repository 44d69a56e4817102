.presets { --gap: 0.4rem; margin-bottom: 0.5rem; color: var(--muted-foreground) }

.monthly {
  display: grid;
  grid-template-columns: repeat(12, minmax(0, 1fr));
  gap: 0.75rem 0.25rem;
  width: 100%;
}

.monthly > div { display: grid; justify-items: center; gap: 0.25rem }

/* Each slider is drawn as a bar, so together they make a chart of the year. */
.bar { display: block; width: 100%; cursor: ns-resize; user-select: none }

input[type="range"] {
  display: block;
  width: 100%;
  height: 7.5rem;
  border-radius: 0;
  background: linear-gradient(to top, var(--spare-fill) var(--level), var(--eaten-fill) 0);
  writing-mode: vertical-lr;
  direction: rtl;
  pointer-events: none;
}

input::-webkit-slider-runnable-track { width: 100%; height: 100%; background: none }
input::-moz-range-track, input::-moz-range-progress { background: none }

input::-webkit-slider-thumb {
  all: unset;
  appearance: none;
  display: block;
  width: 100%;
  height: 6px;
  background: var(--growth-ink);
}

input[type="number"] { width: 100%; padding-inline: 0; text-align: center; appearance: textfield }
input::-webkit-inner-spin-button { display: none }

@media (width < 40rem) {
  .monthly { grid-template-columns: repeat(6, minmax(0, 1fr)) }
  input[type="range"] { height: 4.5rem }
}
