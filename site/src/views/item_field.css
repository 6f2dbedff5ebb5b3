textarea {
  display: block;
  width: 100%;
  min-height: 0;
  max-height: none;
  padding: 0.2rem 0.25rem;
  border: 0;
  border-radius: 0;
  outline: none;
  box-shadow: none;
  background: none;
  color: inherit;
  caret-color: var(--primary-text);
  font: inherit;
  text-decoration: inherit;
  overflow: hidden;
  resize: none;
  scroll-margin-block: 5rem;
}
