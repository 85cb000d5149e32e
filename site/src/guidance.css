.next-step {
  display: flex;
  gap: 0.75rem;
  align-items: center;
  justify-content: space-between;
  margin: 0.6rem 0 0;
  padding: 0.35rem 0.35rem 0.35rem 0.75rem;
  border-radius: var(--radius);
  background: color-mix(in srgb, var(--foreground) 6%, transparent);
}

.next-step button { flex: none; }

.small-print {
  display: grid;
  grid-template-columns: repeat(auto-fit, minmax(16rem, 1fr));
  gap: 0.5rem 2rem;
  padding-block: 1rem 1.5rem;
  border-top: 1px solid var(--border);
}

.small-print p { margin: 0; }
