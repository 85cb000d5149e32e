.sources { display: flex; flex-wrap: wrap; gap: 0.4rem; align-items: center; }
.source b { display: inline-flex; gap: 0.2rem; align-items: center; }
.source b.is-warning { color: var(--alarm); }
