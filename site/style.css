@import "stet/look";

@palette { color: #1f7a66; gray: warm }

:root {
  --background: light-dark(#fdfbf7, #181715);
  --font-heading: "Iowan Old Style", Charter, "Bitstream Charter", Georgia, serif;

  /* The height of a row that has one line, and how far each level is set in. */
  --line: 1.9rem;
  --indent: 1.6rem;
}

/* All of a mirror's appearances share one of these colors. */
.tint-0 { --tint: light-dark(#b0306e, #f291c0) }
.tint-1 { --tint: light-dark(#1767b5, #7fb9f5) }
.tint-2 { --tint: light-dark(#9a5506, #f0b45f) }
.tint-3 { --tint: light-dark(#6745c9, #b7a1fb) }
.tint-4 { --tint: light-dark(#4a7010, #a9d267) }

.desk { max-width: 50rem; margin-inline: auto; padding-inline: 3rem }
