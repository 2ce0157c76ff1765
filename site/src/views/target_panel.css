.target { display: flex; gap: 0.5rem; align-items: center; white-space: nowrap }
.target :global(input) { width: 7.5rem }

@supports (field-sizing: content) {
  .target :global(input) { field-sizing: content; width: auto; min-width: 7.5rem; max-width: 13rem }
}

.summary { font-size: 1.02rem }

.plan { display: flex; flex-wrap: wrap; gap: 1rem 1.5rem; align-items: center }
.plan > :global(figure) { flex: 3 1 20rem }

.verdicts { flex: 2 1 15rem; margin: 0; padding: 0 }
.verdicts { display: grid; grid-template-columns: fit-content(6rem) minmax(0, 1fr); column-gap: 0.9rem }
li { --symbol-size: 1.4rem; display: grid; grid-column: 1 / -1; grid-template-columns: subgrid; align-items: center; margin: 0; padding-block: 0.55rem; overflow-wrap: anywhere }
li + li { border-top: 1px solid var(--border) }
.reachable { color: var(--good) }
