.suggestions, ul { display: grid; gap: 0.5rem; }
.suggestions { outline: none; }
ul { margin: 0; padding: 0; list-style: none; }

li {
  margin: 0;
  padding: 0.5rem 0.6rem 0.5rem 0.75rem;
  border: 1px solid var(--border);
  border-radius: var(--radius);
  background: var(--paper);
}

li:hover, li:focus-within { border-color: var(--source); }

.changes p { margin: 0; font: 0.9375rem/1.4 var(--font-heading); overflow-wrap: anywhere; }
.changes :global(svg) { font-size: 0.75rem; color: var(--muted-foreground); }
del, small { background: none; color: var(--muted-foreground); }
ins { background: none; color: inherit; font-weight: 700; text-decoration: none; }

footer { display: flex; align-items: center; justify-content: space-between; }
.count { font-size: 0.8125rem; color: var(--muted-foreground); }
.count b { font: 700 1.25rem var(--font-heading); color: var(--source); }

.clash { padding: 0.6rem 0.75rem; border: 1px solid var(--alarm); border-radius: var(--radius); }
.clash p { margin: 0; font-size: 0.8125rem; }
.clash .words { display: flex; flex-wrap: wrap; gap: 0.25rem 0.75rem; margin-top: 0.25rem; }
.clash :global(q) { text-decoration: underline; }
