.link-bar {
  position: sticky;
  top: 0;
  z-index: 1;
  display: flex;
  flex-wrap: wrap;
  gap: 0.4rem;
  align-items: center;
  padding-block: 0.6rem;
  background: var(--desk);
}

/* The width is fixed so that the buttons don't move when the words change. */
.prompt { width: 11rem; color: var(--muted-foreground); }

.tally-line { display: none; gap: 0.25rem; align-items: center; font-weight: 700; }
.tally-line.is-warning { color: var(--alarm); }

@media (width < 50rem) {
  .link-bar { font-size: 0.8125rem; }
  .prompt { width: 45%; }
  .tally-line { display: flex; justify-content: end; width: 52%; }
}
