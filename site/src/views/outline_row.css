.line {
  position: relative;
  isolation: isolate;
  display: flex;
  align-items: start;
  margin: 0;
  padding-inline: calc(var(--depth) * var(--indent)) 0.6rem;
}

/* A rail leads down from each ancestor's bullet, and a band lies behind each mirrored branch. */
.rail, .band { position: absolute; z-index: -1; inset-block: 0 }

.rail {
  inset-inline-start: calc((var(--depth) + 0.5) * var(--indent));
  border-inline-start: 1px solid var(--border);
}
.rail.tinted { border-color: color-mix(in srgb, var(--tint) 45%, transparent) }

.band {
  inset-inline: calc(var(--depth) * var(--indent)) 0;
  background: color-mix(in srgb, var(--tint) 6%, transparent);
}
.band.head { background: color-mix(in srgb, var(--tint) 12%, var(--background)) }

.bullet { display: grid; flex: none; place-items: center; width: var(--indent); height: var(--line) }
.bullet::before {
  content: "";
  width: 6px;
  height: 6px;
  border-radius: 50%;
  background: currentColor;
  color: var(--muted-foreground);
  transition: box-shadow 0.15s;
}
.mirror .bullet::before { width: 8px; height: 8px; border-radius: 1px; color: var(--tint); rotate: 45deg }
.bullet:hover::before, [data-fold="folded"] .bullet::before {
  box-shadow: 0 0 0 4px color-mix(in srgb, currentColor 25%, transparent);
}

.words { flex: 1; min-width: 4rem; font-size: 1rem; line-height: 1.5rem }
[aria-level="1"]:not([data-fold="leaf"]) .words { font-weight: 600 }
.done .words { color: var(--muted-foreground); text-decoration: line-through }

.places {
  flex: none;
  margin-inline: 0.5rem 0.75rem;
  color: var(--tint);
  font-size: 0.8rem;
  font-weight: 600;
  line-height: var(--line);
}
