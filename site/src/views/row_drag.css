.drag-label {
  position: fixed;
  z-index: 3;
  display: grid;
  margin: 1rem;
  padding: 0.35rem 0.7rem;
  border-radius: 0.5rem;
  background: var(--foreground);
  color: var(--background);
  font-size: 0.85rem;
  white-space: nowrap;
  pointer-events: none;
}
.refused { background: var(--refusal) }
small { color: inherit; opacity: 0.75 }
