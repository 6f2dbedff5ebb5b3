.tally {
  display: inline-flex;
  flex: none;
  align-items: center;
  gap: 0.35rem;
  height: var(--line);
  margin-inline-start: 0.75rem;
  color: var(--muted-foreground);
  font-size: 0.8rem;
  font-variant-numeric: tabular-nums;
  white-space: nowrap;
}

.finished { color: var(--primary-text) }

svg { width: 0.95rem; height: 0.95rem; rotate: -90deg; fill: none; stroke-width: 3 }
.track { stroke: color-mix(in srgb, var(--foreground) 14%, transparent) }
.progress { stroke: var(--primary-text); transition: stroke-dasharray 0.25s }
