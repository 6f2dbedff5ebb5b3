.text-dialog { width: min(46rem, 100vw - 1.5rem); max-width: none }

textarea {
  width: 100%;
  height: 50vh;
  max-height: none;
  margin-block: 0.75rem;
  font: 0.85rem/1.55 ui-monospace, Menlo, Consolas, monospace;
  resize: none;
}
