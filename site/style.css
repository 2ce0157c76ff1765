@import "stet/look";

@palette { color: #1d5c8c; gray: warm }

:root {
  --font-size: 0.94rem;
  --font-heading: "Iowan Old Style", "Palatino Linotype", Cambria, "Liberation Serif", serif;
  --font-math: "STIX Two Text", Cambria, "Times New Roman", "Liberation Serif", serif;
  --desk: light-dark(#f0ece2, #080807);
  --paper: var(--background);
  --good: light-dark(#17693f, #74d19d);
  --caution: light-dark(#8f4b00, #f3b562);
  --bad: light-dark(#b3261e, #ff9a90);
}

/* A measurement has the same color wherever it appears. */
.tint-0 { --tint: light-dark(#1f68b0, #7db7f2) }
.tint-1 { --tint: light-dark(#c0481b, #f79a6c) }
.tint-2 { --tint: light-dark(#0d7a6b, #5ccbb8) }
.tint-3 { --tint: light-dark(#8548b5, #c9a0ee) }
.tint-4 { --tint: light-dark(#8c6a00, #e0c057) }
.tint-5 { --tint: light-dark(#bb3573, #f291bd) }
.tint-6 { --tint: light-dark(#53761a, #a8cd68) }
.tint-7 { --tint: light-dark(#4f55c4, #a6aaf7) }

html, body { background: var(--desk) }
h2, h3, p, dl, figure { margin: 0 }

.desk { max-width: 80rem; margin-inline: auto; padding: 1.5rem clamp(0.75rem, 3vw, 2rem) 3rem }

.masthead { display: flex; flex-wrap: wrap; gap: 1rem; align-items: center; margin-bottom: 1.5rem }
.masthead hgroup { flex: 1 1 16rem }
.masthead h1 { font-size: 1.9rem; line-height: 1.1 }
.unreadable { margin-bottom: 1rem }

.logo {
  display: grid;
  place-items: center;
  width: 3.1rem;
  aspect-ratio: 1;
  border-radius: 0.8rem;
  background: var(--primary);
  color: var(--primary-foreground);
  font: 2.3rem/1 var(--font-math);
}

main { display: grid; grid-template-columns: minmax(0, 1fr); gap: 1rem; align-items: start }

.panel, .panel > section, .findings { display: grid; grid-template-columns: minmax(0, 1fr); gap: 0.85rem }
.findings { gap: 1rem }

.panel {
  padding: clamp(1rem, 2.5vw, 1.4rem);
  border: 1px solid var(--border);
  border-radius: 0.9rem;
  background: var(--paper);
  break-inside: avoid;
}

.panel header { display: flex; flex-wrap: wrap; gap: 0.5rem 1rem; align-items: center; justify-content: space-between }
.panel h2 { font-family: var(--font-heading); font-size: 1.3rem }
.inputs { gap: 1.6rem }

.note { color: var(--muted-foreground); font-size: 0.82rem }
.rough { color: var(--caution) }
.problem { color: var(--bad); font-size: 0.82rem; overflow-wrap: anywhere }

@media screen and (width >= 62rem) {
  main { grid-template-columns: 27rem minmax(0, 1fr) }

  /* The numbers stay in reach while the findings scroll past. */
  .inputs { position: sticky; top: 1rem; max-height: calc(100dvh - 2rem); overflow-y: auto }

  /* The findings go while a field is empty. Their room is kept, so that the page doesn't jump,
     and it's still kept as the focus moves to them or the toolbar, so that a click doesn't miss. */
  .desk:focus-within .findings { min-height: 120rem; align-content: start }
  .findings > :only-child { position: sticky; top: 1rem }
}
