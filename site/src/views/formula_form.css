.fields { display: grid; grid-template-columns: minmax(0, 1fr) 4.8rem; gap: 0.5rem }
.formula { font-family: var(--font-mono, monospace) }

.marked { display: grid; gap: 0.4rem; text-align: center }
.marked .formula { white-space: pre-wrap; overflow-wrap: anywhere }

mark {
  padding-inline: 0.25em;
  border-bottom: 2px solid var(--bad);
  background: color-mix(in srgb, var(--bad) 16%, transparent);
  color: inherit;
}

.help dt { font-weight: 600; color: var(--foreground) }
.help dd { margin: 0 0 0.5rem }
