header {
  position: sticky;
  top: 0;
  z-index: 2;
  display: grid;
  grid-template-columns: 1fr minmax(0, 24rem) 1fr;
  align-items: center;
  gap: 0.75rem;
  padding: 0.5rem 1rem;
  border-bottom: 1px solid var(--border);
  background: var(--background);
}

.name { display: flex; align-items: center; gap: 0.5rem; font: 600 1.15rem var(--font-heading); white-space: nowrap }
.name svg { width: 1.7rem; fill: var(--primary-text); fill-opacity: 0.55 }

.search { justify-content: start; color: var(--muted-foreground); font-weight: normal }
.tools { display: flex; justify-content: end }

@media (max-width: 48rem) {
  header { grid-template-columns: auto 1fr auto; gap: 0.5rem; padding-inline: 0.75rem 0.25rem }
}
@media print { header { display: none } }
