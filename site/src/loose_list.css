.loose-list { display: grid; gap: 0.5rem; outline: none; }

.question {
  padding: 0.6rem 0.75rem;
  border: 1px dashed var(--alarm);
  border-radius: var(--radius);
}

.question p { margin: 0 0 0.5rem; font: 0.9375rem/1.35 var(--font-heading); overflow-wrap: anywhere; }
.question div { display: flex; flex-wrap: wrap; gap: 0.3rem; }
