.known dt { font-weight: 600; color: var(--foreground) }
.known dd { margin: 0 0 0.5rem }
