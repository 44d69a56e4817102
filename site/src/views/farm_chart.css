/* Its caller gives it a height. The margin below has room for the months, and for "Establishing". */
.plot {
  --gutter: 2.3rem;
  margin: 1.8rem 0 2.7rem var(--gutter);
  font-size: 0.72rem;
}

/* A wait is named below the months, clear of every line and every other label. */
.wait-label { bottom: -2.2rem; margin-left: 0.25rem; color: var(--old-ink); font-style: italic }
