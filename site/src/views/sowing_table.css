select { width: auto }
.unsuited { color: var(--loss-ink); font-weight: 700 }
