.week-picker {
  --gap: 0.4rem;
  display: flex;
  flex-wrap: wrap;
  justify-content: space-between;
  gap: 0.6rem 1.5rem;
}

select { width: auto }

button[aria-pressed="true"] { background: var(--foreground); color: var(--paper) }
