.wording-tab {
  display: grid;
  grid-template-columns: minmax(0, 1fr);
  gap: 0.75rem;
  padding-top: 0.75rem;
  outline: none;
}

section { padding: 0.6rem 1rem 0.8rem; }

header, footer, li, label { display: flex; gap: 0.5rem; align-items: center; }
header, footer { justify-content: space-between; }
footer, label { flex-wrap: wrap; }
footer { margin-top: 0.6rem; }

.name { min-width: 0; margin-inline-start: -0.85rem; font: 700 1.15rem var(--font-heading); }
h2 { margin: 0.4rem 0; font: 700 1.15rem var(--font-heading); }
.name:not(:hover, :focus) { border-color: transparent; background: none; box-shadow: none; }

ul { margin: 0; padding: 0; list-style: none; }
li { margin: 0; padding-block: 0.25rem; border-bottom: 1px solid var(--border); }
li q { flex: 0 1 11rem; font: 1rem var(--font-heading); overflow-wrap: anywhere; }
li span { flex: 1 1 8rem; min-width: 0; color: var(--muted-foreground); }
li b { flex: none; width: 5.5rem; text-align: end; }

label { font-weight: 400; color: var(--muted-foreground); }
label input { width: 12rem; }
