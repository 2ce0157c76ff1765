.toolbar > :global(button) { background: var(--paper); box-shadow: 0 0 0 1px var(--border) }
.toolbar > :global(button:hover) { background: var(--muted) }

.heading { padding: 0.5rem 0.55rem 0.2rem; font-weight: 600 }
.choice { display: grid; max-width: 18rem; padding-block: 0.25rem; white-space: normal; overflow-wrap: anywhere }

@media print { .toolbar { display: none } }
