.measurements {
  display: grid;
  grid-template-columns: fit-content(5.5rem) minmax(0, 1.25fr) auto minmax(0, 1fr) fit-content(7.5rem) auto;
  gap: 0.45rem 0.4rem;
}

.measurement { display: grid; grid-column: 1 / -1; grid-template-columns: subgrid; align-items: center }
.measurement :global(.problem) { grid-column: 2 / -1; margin-top: 0.2rem }
.name { --symbol-size: 1.4rem; min-width: 1.4rem; overflow-wrap: anywhere }

/* The units' column is as wide as its longest, and the numbers share what's left. */
.measurement :global(input) { padding-inline: 0.4rem }
.measurement :global(.unit) { field-sizing: content; min-width: 3.3rem }
