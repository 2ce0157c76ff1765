section { outline: none }

.correlation {
  display: grid;
  grid-template-columns: fit-content(45%) minmax(0, 1fr) 4.2rem auto;
  gap: 0.2rem 0.6rem;
  align-items: center;
}

.correlation :global(.problem) { grid-column: 1 / -1 }
.ends { --symbol-size: 1.25rem; overflow-wrap: anywhere }
