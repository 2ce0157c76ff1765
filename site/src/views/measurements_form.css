.measurements {
  display: grid;
  grid-template-columns: fit-content(5.5rem) minmax(0, 1fr) auto minmax(0, 1fr) 3.3rem auto;
  gap: 0.45rem 0.4rem;
}

.measurement { display: grid; grid-column: 1 / -1; grid-template-columns: subgrid; align-items: center }
.measurement :global(.problem) { grid-column: 2 / -1; margin-top: 0.2rem }
.name { --symbol-size: 1.4rem; min-width: 1.4rem; overflow-wrap: anywhere }
