main { min-width: 0; padding-block: 0.75rem 30vh }

nav {
  display: flex;
  flex-wrap: wrap;
  align-items: center;
  gap: 0 0.3rem;
  min-height: 1.5rem;
  padding-inline: 0.5rem;
  color: var(--muted-foreground);
  font-size: 0.85rem;
}
nav button { width: auto }
nav button:hover { color: var(--foreground); text-decoration: underline }

header { display: flex; align-items: center; margin-bottom: 0.6rem; padding-inline: 0.5rem 1.9rem }
h1 { flex: 1; min-width: 0; margin: 0; font-size: 2rem; line-height: 1.25 }
h1 :global(textarea) { padding: 0 }
h1.done { color: var(--muted-foreground); text-decoration: line-through }

/* The count comes and goes on the side where it won't move the button. */
.hiding {
  display: flex;
  flex-direction: row-reverse;
  order: 1;
  align-items: center;
  gap: 0.75rem;
  margin-inline-start: 0.75rem;
  white-space: nowrap;
}
.hidden-count { color: var(--muted-foreground); font-size: 0.8rem }
header :global(.tally) { order: 2 }

@media (max-width: 40rem) {
  header { flex-wrap: wrap }
  .hiding { flex-direction: row; order: 3; width: 100%; margin: 0.3rem 0 0 }
}
@media print { .hiding button { display: none } }

.shared { margin: -0.3rem 0.5rem 0.75rem; color: var(--tint); font-size: 0.85rem }

ul { margin: 0; padding: 0; border-radius: 4px; list-style: none; outline: none }
ul:focus-visible:not(:has(:global(.selected))) { outline: 1px solid var(--border); outline-offset: 4px }

.add {
  display: flex;
  align-items: center;
  justify-content: start;
  gap: 0.55rem;
  width: 100%;
  padding: 0.4rem 0.35rem;
  color: var(--muted-foreground);
  font-size: 0.9rem;
}
.add:hover { color: var(--primary-text) }

[role="alert"] { position: sticky; top: 4rem; z-index: 1 }
