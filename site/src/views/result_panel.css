.answer {
  --symbol-size: 1em;
  padding-block: 0.5rem;
  font: clamp(1.55rem, 4.2vw, 3.1rem)/1.15 var(--font-math);
  text-align: center;
  overflow-wrap: anywhere;
}

.unknown { color: var(--muted-foreground) }
.obstacle { max-width: 32rem; margin: 0 auto 1.5rem; text-align: center; overflow-wrap: anywhere }

.details { display: flex; flex-wrap: wrap; gap: 0.6rem 2.5rem; justify-content: center; text-align: center }
.details dt { color: var(--muted-foreground); font-size: 0.82rem }
.details dd { margin: 0; font-variant-numeric: tabular-nums; overflow-wrap: anywhere }

.caveat {
  display: flex;
  gap: 0.7rem;
  align-items: center;
  padding: 0.75rem 1rem;
  border: 1px solid color-mix(in srgb, var(--caution) 45%, transparent);
  border-radius: var(--radius);
  background: color-mix(in srgb, orange 14%, transparent);
}

.caveat :global(svg) { flex: none; color: var(--caution) }
