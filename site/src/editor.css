.page { position: relative; }
.page:focus-within { border-color: var(--ring); }

/* The two layers have to wrap their lines alike, so whatever affects that is set on both. */
.highlights, textarea {
  box-sizing: border-box;
  margin: 0;
  border: 0;
  padding: 1.25rem clamp(1rem, 4%, 2.5rem) 3rem;
  font: 1.0625rem/1.6 var(--font-heading);
  font-kerning: none;
  font-variant-ligatures: none;
  letter-spacing: normal;
  white-space: pre-wrap;
  overflow-wrap: break-word;
  tab-size: 4;
}

.highlights { min-height: 24rem; color: transparent; }

/* This gives a last line that's empty its height. */
.highlights::after { content: "\200b"; }

textarea {
  position: absolute;
  inset: 0;
  width: 100%;
  height: 100%;
  max-height: none;
  field-sizing: fixed;
  overflow: hidden;
  resize: none;
  background: none;
  box-shadow: none;
  outline: none;
}

textarea::selection {
  background: color-mix(in srgb, var(--source) 35%, transparent);
  color: var(--foreground);
}

mark { padding: 0.12em 0; border-radius: 0; background: none; color: inherit; }
.linked { background: color-mix(in srgb, var(--source) 10%, transparent); }
.someone-else { background: color-mix(in srgb, var(--foreground) 7%, transparent); }

.detail {
  background: color-mix(in srgb, var(--source) 27%, transparent);
  border-bottom: 2px solid var(--source);
}

.loose { border-bottom: 2px dotted var(--alarm); }
.target { box-shadow: 0 1px 0 color-mix(in srgb, var(--foreground) 45%, transparent); }

.legend { display: flex; flex-wrap: wrap; gap: 0.4rem 1rem; margin-top: 0.6rem; }
.legend mark { padding-inline: 0.3em; color: var(--foreground); }
.missed { margin-top: 0.5rem; }
.missed button { font-size: inherit; }
