.rail, .band { position: absolute; z-index: -1; inset-block: 0 }

.rail {
  inset-inline-start: calc(var(--inset) + var(--indent) / 2 - 0.5px);
  border-inline-start: 1px solid var(--border);
}
.rail.tinted { border-color: color-mix(in srgb, var(--tint) 45%, transparent) }

.band {
  inset-inline: var(--inset) 0;
  background: color-mix(in srgb, var(--tint) 5%, transparent);
}
.band.head { background: color-mix(in srgb, var(--tint) 11%, var(--background)) }
