.editor { width: 46rem; max-width: calc(100vw - 1rem) }

h2 { font-size: 1.5rem }
form { max-width: none }
.remove { margin-right: auto }

/* These are in each form's own markup. */
form :global(.fields) {
  display: grid;
  grid-template-columns: repeat(auto-fill, minmax(11rem, 1fr));
  gap: 1rem;
}

form :global(input:user-invalid) { border-color: var(--loss-ink); outline-color: var(--loss-ink) }
