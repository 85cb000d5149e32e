:global(.count-problems) {
  position: fixed;
  inset: auto 0.75rem 1rem;
  z-index: 3;
  display: grid;
  gap: 0.5rem;
  max-width: 34rem;
  margin-inline: auto;
  background: var(--alarm-wash);
}

:global(.count-problems) div { display: flex; gap: 0.75rem; align-items: center; }
:global(.count-problems) p { flex: 1; margin: 0; }
