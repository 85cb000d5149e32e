@import "stet/look";

@palette { color: #33507a; gray: warm; buttons: ink }

/* Red is kept for warnings, and nothing is green, so that no color reads as "all clear". */
:root {
  --font-heading: "Iowan Old Style", Charter, Georgia, "Liberation Serif", serif;
  --desk: light-dark(#f4f0e8, #171513);
  --secondary: light-dark(#ede8dd, #2f2b27);
  --paper: light-dark(#fffefb, #221f1c);
  --bystander: light-dark(#d8d1c4, #453f39);
  --alarm: light-dark(#ad2317, #ff9d90);
  --alarm-wash: light-dark(#fbe4de, #43201b);
}

/* Each source has a color, and after the sixth they come round again. */
.tint-0 { --source: light-dark(#2456c4, #8db2ff); }
.tint-1 { --source: light-dark(#96600a, #f0bd62); }
.tint-2 { --source: light-dark(#8637b5, #d5a3f5); }
.tint-3 { --source: light-dark(#0a6f8c, #6fd0ec); }
.tint-4 { --source: light-dark(#b02a78, #f79bcd); }
.tint-5 { --source: light-dark(#54508f, #b7b3f0); }
.tint-other { --source: var(--muted-foreground); }

html, body { background: var(--desk); }

.app { max-width: 96rem; margin-inline: auto; padding: 0 1.5rem; }

.masthead {
  display: flex;
  gap: 1rem;
  align-items: center;
  padding-block: 0.75rem;
  border-bottom: 3px double var(--foreground);
}

.masthead h1 { display: flex; gap: 0.5rem; align-items: center; margin: 0; font-size: 1.6rem; }
.masthead > p { margin: 0; font: italic 1rem var(--font-heading); color: var(--muted-foreground); }
.tools { display: flex; gap: 0.25rem; margin-inline-start: auto; }

.desk {
  display: grid;
  grid-template-columns: minmax(0, 1fr) auto;
  gap: 1.5rem;
  align-items: start;
}

.work { padding-block: 0.75rem 2rem; }

.side {
  position: sticky;
  top: 0;
  display: grid;
  grid-template-columns: 17.5rem;
  gap: 0.75rem 1.5rem;
  align-items: start;
  max-height: 100dvh;
  overflow-y: auto;
  padding: 0.9rem 0.25rem 1rem;
}

.side > :first-child { grid-column: 1 / -1; }

.side:has(.advice) { grid-template-columns: 17.5rem 19rem; }
.advice { display: grid; gap: 1.25rem; }

.sheet { background: var(--paper); border: 1px solid var(--border); border-radius: var(--radius); }

.eyebrow {
  margin: 0;
  font: 700 0.72rem/1.4 var(--font-sans);
  letter-spacing: 0.07em;
  text-transform: uppercase;
  color: var(--muted-foreground);
}

.hint { margin: 0; font-size: 0.8125rem; line-height: 1.45; color: var(--muted-foreground); }

/* A question may quote a story's opening words. */
dialog.confirm { overflow-wrap: anywhere; }

/* A button that stands for a source. */
button.source { border-radius: 2rem; background: var(--paper); color: var(--foreground); }

button.source::before {
  content: "";
  width: 0.6rem;
  height: 0.6rem;
  border-radius: 50%;
  background: var(--source);
}

button.source[aria-pressed="true"] {
  border-color: var(--source);
  box-shadow: inset 0 0 0 1px var(--source);
  background: color-mix(in srgb, var(--source) 14%, var(--paper));
}

@media (width < 72rem) {
  .side:has(.advice) { grid-template-columns: 18rem; }
}

@media (width < 50rem) {
  .app { padding-inline: 0.75rem; }
  .masthead > p { display: none; }
  .desk { grid-template-columns: minmax(0, 1fr); gap: 0; }
  .work { padding-bottom: 0.5rem; }
  #panes { column-gap: 1rem; font-size: 0.875rem; }

  .side, .side:has(.advice) {
    position: static;
    grid-template-columns: minmax(0, 1fr);
    max-height: none;
  }
}
