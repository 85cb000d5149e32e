.head-counts {
  display: grid;
  grid-template-columns: minmax(0, 1fr);
  gap: 0.75rem;
  padding-top: 0.75rem;
}

.head-counts :global(table) { background: var(--paper); }
.head-counts :global(th) { padding-inline: 0.9rem; font-weight: 700; }
.head-counts :global(td) { padding: 0.15rem 0.25rem; }
.head-counts :global(input) { width: 100%; height: 2rem; min-height: 0; box-shadow: none; }
.head-counts :global(input:not(:hover, :focus)) { border-color: transparent; background: none; }
.head-counts :global(input.kind) { min-width: 7rem; }
.head-counts :global(input::placeholder) { font-style: italic; }

.lookalikes {
  margin: 0;
  padding: 0.6rem 0.75rem;
  border: 1px solid var(--alarm);
  border-radius: var(--radius);
  font-size: 0.8125rem;
}

.tally { text-align: end; font-variant-numeric: tabular-nums; }

.head-counts input.tally.fits {
  background: color-mix(in srgb, var(--source) 20%, transparent);
  font-weight: 700;
}

footer { display: flex; flex-wrap: wrap; gap: 0.5rem; align-items: center; }
.total { margin: 0 0 0 auto; font-weight: 700; }
