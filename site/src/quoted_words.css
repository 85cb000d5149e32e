q { font-family: var(--font-heading); font-size: 1rem; overflow-wrap: anywhere; }
button.plain { display: inline; width: auto; }
button:hover { text-decoration: underline; }
