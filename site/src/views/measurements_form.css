.measurements { display: grid; grid-template-columns: fit-content(5.5rem) minmax(0, 1fr) auto; gap: 0.45rem 0.3rem }

.measurement { display: grid; grid-column: 1 / -1; grid-template-columns: subgrid; align-items: center }
.measurement :global(.problem) { grid-column: 2 / -1; margin-top: 0.2rem }
.name { --symbol-size: 1.4rem; min-width: 1.4rem; overflow-wrap: anywhere }

/* The fields line up in columns. One that needs more room takes it from the others in its row, and
   if they have none to spare, the row wraps. */
.fields, .spread { display: flex; gap: 0.3rem; align-items: center }
.fields { flex-wrap: wrap }
.fields > :global(*) { flex: 1 1 3rem; max-width: 100% }
.fields > .spread { flex: 1 1 3.5rem }
.fields > :global(:last-child) { flex: 0.4 1 2.5rem }
.fields :global(input) { min-width: 0; padding-inline: 0.35rem }
.spread :global(input) { flex: 1 1 auto }

@supports (field-sizing: content) {
  .fields :global(input) { field-sizing: content; width: auto }
  .fields > :global(input) { min-width: auto }
}
