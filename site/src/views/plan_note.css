.plan-note { margin-block: 0.75rem 0.25rem; font-size: 0.85rem; overflow-wrap: anywhere }
