/* Cards that are side by side share their rows, so their charts are level even if a title wraps. */
.forage-card {
  position: relative;
  display: grid;
  grid-row: span 6;
  grid-template: subgrid / minmax(0, 1fr);
  margin: 0 0 0.9rem;
  padding: 0.6rem 0 0.25rem;
  border-top: 1px solid var(--foreground);
}

h3 { font-size: 1.2rem; overflow-wrap: anywhere }

button { display: flex; align-items: center; justify-content: space-between; width: 100%; font: inherit }
button:hover { color: var(--growth-ink); text-decoration: underline }

/* The title's button reaches over the whole card. */
button::after { content: ""; position: absolute; inset: 0; z-index: 1; cursor: pointer }

.traits, dt { color: var(--muted-foreground); font-size: 0.8rem; font-weight: 400 }
.plot { height: 8rem; margin-top: 1.5rem; font-size: 0.7rem }

dl { display: grid; grid-template-columns: 1.2fr 1fr 1fr; gap: 0.5rem; margin: 0 }
dl > div { display: block }
dd { margin: 0; line-height: 1.4rem; white-space: nowrap }
.main dd { font-size: 1.15rem; font-weight: 700 }

.unsuited { margin-top: 0.25rem; color: var(--loss-ink); font-size: 0.8rem; font-weight: 700 }
.forage-card:has(.unsuited) .plot { opacity: 0.55 }
