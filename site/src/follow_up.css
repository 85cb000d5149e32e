p { display: flex; gap: 0.75rem; align-items: center; justify-content: space-between; }
button { flex: none; }

.follow-up { margin: 0.75rem 0 0; padding-top: 0.75rem; border-top: 1px solid var(--border); }

.published-note {
  margin: 0.6rem 0 0;
  padding: 0.35rem 0.35rem 0.35rem 0.75rem;
  border: 1px dashed var(--alarm);
  border-radius: var(--radius);
}
