.published {
  display: grid;
  grid-template-columns: minmax(0, 1fr);
  gap: 0.75rem;
  padding-top: 0.75rem;
}

header { display: flex; gap: 0.75rem; align-items: center; justify-content: space-between; }
header button { flex: none; }

.published :global(.stories) {
  max-height: 11.5rem;
  overflow-y: auto;
  border: 1px solid var(--border);
  border-radius: var(--radius);
  background: var(--paper);
}

.published :global(.stories [role="tab"]) {
  flex: none;
  justify-content: start;
  width: 100%;
  padding-inline: 0.75rem;
}

.published :global(.stories [aria-selected="true"]) { background: var(--secondary); }
.opening { overflow: hidden; font-family: var(--font-heading); text-overflow: ellipsis; }
small { margin-inline-start: auto; color: var(--alarm); }

textarea { min-height: 9rem; max-height: 40dvh; }
