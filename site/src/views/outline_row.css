.line {
  position: relative;
  isolation: isolate;
  display: flex;
  align-items: start;
  margin: 0;
  padding-inline: var(--inset) 0;
}

.line::after {
  content: "";
  position: absolute;
  z-index: -1;
  inset-block: 0;
  inset-inline: var(--inset) 0;
}
.line:focus-within::after { border-radius: 4px; background: color-mix(in srgb, var(--foreground) 4%, transparent) }
.echo::after { border: 1px dashed var(--muted-foreground); border-radius: 4px }
.selected::after { inset-inline: 0; background: color-mix(in srgb, var(--primary-text) 18%, transparent) }

/* Where a dragged branch would land. */
.line[data-drop] { --drop: var(--primary-text) }
.line[data-drop].refused { --drop: var(--refusal) }
[data-drop="above"]::after { box-shadow: inset 0 2px var(--drop) }
[data-drop="inside"]::after { border-radius: 4px; box-shadow: inset 0 0 0 2px var(--drop) }
[data-drop="below"]::after { box-shadow: inset 0 -2px var(--drop) }
[data-drop="below"][data-fold="unfolded"]::after { margin-inline-start: var(--indent) }

.fold {
  display: grid;
  flex: none;
  place-items: center;
  width: 1.1rem;
  height: var(--line);
  margin-inline: -0.9rem -0.2rem;
  color: var(--muted-foreground);
  font-size: 0.8rem;
  opacity: 0;
  transition: rotate 0.15s, opacity 0.15s;
}
[data-fold="unfolded"] .fold { rotate: 90deg }
.line:is(:hover, :focus-within, [data-fold="folded"]) .fold { opacity: 1 }
@media (hover: none) { .fold { opacity: 1 } }

input { flex: none; width: 1rem; height: 1rem; margin: 0.45rem 0.25rem 0 }

.bullet { display: grid; flex: none; place-items: center; width: var(--indent); height: var(--line) }
.bullet::before {
  content: "";
  width: 6px;
  height: 6px;
  border-radius: 50%;
  background: currentColor;
  color: var(--muted-foreground);
  transition: box-shadow 0.15s;
}
.mirror .bullet::before { width: 8px; height: 8px; border-radius: 1px; color: var(--tint); rotate: 45deg }
.bullet:hover::before, [data-fold="folded"] .bullet::before {
  box-shadow: 0 0 0 4px color-mix(in srgb, currentColor 25%, transparent);
}

.words { flex: 1; min-width: 4rem; font-size: 1rem; line-height: 1.5rem }
[aria-level="1"]:not([data-fold="leaf"]) .words { font-weight: 600 }
.done .words { color: var(--muted-foreground); text-decoration: line-through }

.remarks {
  display: flex;
  gap: 0.75rem;
  max-width: 45%;
  margin-inline-start: 0.5rem;
  color: var(--muted-foreground);
  font-size: 0.8rem;
  line-height: var(--line);
  white-space: nowrap;
}
.also { overflow: hidden; text-overflow: ellipsis }

/* A phone has no room for them beside the words. A deep row's menu button may wrap too. */
@media (max-width: 40rem) {
  .line:has(.remarks) { flex-wrap: wrap }
  .remarks {
    order: 1;
    width: calc(100% - 1.9rem);
    max-width: none;
    margin: -0.2rem 0 0.2rem;
    padding-inline: calc(var(--indent) + 0.25rem) 0;
    line-height: 1.1rem;
  }
  .line:has(input) .remarks { padding-inline-start: calc(var(--indent) + 1.75rem) }
}

.places {
  flex: none;
  margin-inline: 0.5rem 0;
  color: var(--tint);
  font-size: 0.8rem;
  font-weight: 600;
  line-height: var(--line);
}
.places:hover { text-decoration: underline }

.more {
  display: grid;
  flex: none;
  place-items: center;
  width: 1.9rem;
  height: var(--line);
  color: var(--muted-foreground);
  opacity: 0;
}
.line:is(:hover, :focus-within) .more { opacity: 1 }
