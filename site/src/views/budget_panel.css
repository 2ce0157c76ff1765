.advice { display: flex; gap: 0.6rem; align-items: center; font-size: 1.02rem }
.advice :global(svg) { flex: none; color: var(--muted-foreground) }

.bar { display: flex; height: 2.9rem }
.cancels { justify-content: end; height: 2.2rem; margin-top: 2px }
.caption { margin-top: 0.3rem; text-align: end }

.segment { position: relative; display: grid; place-items: center; container-type: inline-size }
.paint, .stripes { position: absolute; inset: 0; border-radius: 4px; print-color-adjust: exact }
.segment > .paint { inset: 0 1px }
.paint { background: var(--tint) }
.stripes { background: repeating-linear-gradient(135deg, var(--tint) 0 5px, transparent 5px 10px) }

.tag {
  position: relative;
  display: flex;
  gap: 0.3em;
  align-items: baseline;
  padding: 0.1rem 0.45rem;
  border-radius: 1rem;
  max-width: 92cqw;
  overflow: hidden;
  background: var(--paper);
  font-size: 0.82rem;
  white-space: nowrap;
}

.tag > span { min-width: 0; overflow-x: clip; text-overflow: ellipsis }

@container (width < 3.4rem) { .tag { display: none } }
@media (prefers-reduced-motion: no-preference) { .segment { transition: width 0.2s } }

.swatch { position: relative; display: inline-block; width: 0.9rem; aspect-ratio: 1; margin-inline-end: 0.55rem; vertical-align: -0.1rem }
