aside {
  position: sticky;
  top: 3.5rem;
  display: grid;
  grid-template-columns: minmax(0, 1fr);
  gap: 1rem;
  align-self: start;
  max-height: calc(100dvh - 3.5rem);
  padding-block: 2.25rem 1rem;
  overflow-y: auto;
}

.panel { padding: 1rem; border: 1px solid var(--border); border-radius: 0.75rem; background: var(--card) }

button {
  display: flex;
  align-items: center;
  justify-content: space-between;
  width: 100%;
  padding: 0.25rem 1rem;
  color: var(--muted-foreground);
  font-size: 0.85rem;
}
button:hover { color: var(--foreground) }

@media print, (max-width: 62rem) { aside { display: none } }
