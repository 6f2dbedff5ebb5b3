@import "stet/look";

@palette { color: #1f7a66; gray: warm }

:root {
  --background: light-dark(#fdfbf7, #181715);
  --refusal: light-dark(#b92d24, #ff958a);
  --font-heading: "Iowan Old Style", Charter, "Bitstream Charter", Georgia, serif;

  /* The height of a row that has one line, and how far each level is set in. */
  --line: 1.9rem;
  --indent: 1.6rem;
}

/* However deep a row is, it keeps some room for its words. */
.line, .rail, .band { --inset: min(var(--depth) * var(--indent), 55%) }

/* All of a mirror's appearances share one of these colors. */
.tint-0 { --tint: light-dark(#b0306e, #f291c0) }
.tint-1 { --tint: light-dark(#1767b5, #7fb9f5) }
.tint-2 { --tint: light-dark(#9a5506, #f0b45f) }
.tint-3 { --tint: light-dark(#6745c9, #b7a1fb) }
.tint-4 { --tint: light-dark(#4a7010, #a9d267) }

.desk {
  display: grid;
  grid-template-columns: minmax(0, 48rem) 21rem;
  justify-content: center;
  gap: 2.5rem;
  padding-inline: 2.5rem;
}
@media print, (max-width: 62rem) { .desk { grid-template-columns: minmax(0, 48rem) } }
@media (max-width: 40rem) {
  :root { --indent: 1.25rem }
  .desk { padding-inline: 1rem 0 }
}

/* The dialogs that search the outline stay at one height on the screen as their lists change. */
dialog.finder { width: min(38rem, 100vw - 1.5rem); max-width: none; margin-top: 10vh; padding: 0.75rem }
.finder input { width: 100%; font-size: 1rem }
.finder [role="listbox"] { max-height: 52vh; margin-block: 0.5rem 0; padding: 0; border: 0; overflow-y: auto }
.finder [aria-selected="true"] {
  background: color-mix(in srgb, var(--primary-text) 14%, transparent);
  box-shadow: inset 3px 0 var(--primary-text);
}
.finder .match { padding: 0.7rem 0.5rem 0.2rem; color: var(--foreground); font-size: 0.95rem; font-weight: 600 }
.finder footer {
  display: flex;
  align-items: center;
  justify-content: space-between;
  margin: 0.6rem 0.5rem 0;
  color: var(--muted-foreground);
  font-size: 0.85rem;
}

@media (pointer: coarse) { .toasts { --toasts-inset: auto 0.75rem 4rem auto } }

/* A toast may quote a long address. */
.toast { overflow-wrap: anywhere }
