.add-to-plan { --gap: 0.25rem 0.75rem; margin-top: 0.75rem }
button { height: auto; max-width: 100%; white-space: normal }
p { color: var(--muted-foreground); font-size: 0.85rem }
