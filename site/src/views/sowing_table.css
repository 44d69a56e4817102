select { width: auto }
.unsuited { display: block; color: var(--loss-ink); font-weight: 700; white-space: normal }

/* Left to itself, the table is whiter than the page. */
.sowings :global(tr) { --row-background: var(--paper) }
.sowings :global(th) { background: var(--paper) }
