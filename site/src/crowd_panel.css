.crowd { display: grid; gap: 0.75rem; }
.crowd > * { margin: 0; }

.headline { display: flex; gap: 0.5rem; align-items: baseline; justify-content: center; }
.headline strong { font: 700 2.75rem/1 var(--font-heading); color: var(--source); }

.verdict {
  display: grid;
  grid-template-columns: auto 1fr;
  gap: 0.6rem;
  padding: 0.7rem 0.8rem;
  border-radius: var(--radius);
  background: var(--paper);
  font-size: 0.8125rem;
  line-height: 1.4;
}

.verdict.is-warning { background: var(--alarm-wash); color: var(--alarm); }
.verdict > :global(svg) { margin-top: 0.15rem; font-size: 1rem; }
.verdict h2 { margin: 0; font: 700 0.9375rem/1.35 var(--font-sans); color: inherit; }
.verdict p { margin: 0.15rem 0 0; color: var(--foreground); }

.limit { display: flex; gap: 0.5rem; align-items: center; font-weight: 400; }
.limit input { width: 4.25rem; text-align: center; }

.steps { display: grid; gap: 0.5rem; padding: 0; list-style: none; }
.steps li { display: grid; grid-template-columns: 1fr auto; gap: 0.15rem 0.5rem; margin: 0; }
.steps small { color: var(--muted-foreground); }
.steps b { font-variant-numeric: tabular-nums; }
.steps .is-low b { color: var(--alarm); }
.steps .published-count { padding-bottom: 0.6rem; border-bottom: 1px solid var(--border); font-weight: 700; }

.steps i {
  grid-column: 1 / -1;
  height: 0.3rem;
  border-radius: 1rem;
  background: var(--source);
  transition: width 0.3s;
}
