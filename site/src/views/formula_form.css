.formula { font-family: var(--font-mono, monospace) }
textarea { min-height: 0; resize: none }

.unit { display: grid; grid-template-columns: auto minmax(0, 1fr); gap: 0.5rem; align-items: center }

/* This is tall enough for a fraction or a mistake, so the rows below don't jump during typing. */
.preview {
  display: grid;
  align-items: center;
  min-height: 7.4rem;
  padding: 0.3rem 0.6rem;
  border-radius: var(--radius);
  background: var(--desk);
  text-align: center;
}

.marked { display: grid; gap: 0.4rem }
.marked .formula { white-space: pre-wrap; overflow-wrap: anywhere }

mark {
  padding-inline: 0.25em;
  border-bottom: 2px solid var(--bad);
  background: color-mix(in srgb, var(--bad) 16%, transparent);
  color: inherit;
}

.help dt { font-weight: 600; color: var(--foreground) }
.help dd { margin: 0 0 0.5rem }
