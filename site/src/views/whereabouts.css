h2 { margin: 0; font-size: 1.05rem; line-height: 1.3; overflow-wrap: anywhere }

button {
  display: block;
  width: 100%;
  margin-top: 2px;
  padding: 0.3rem 0.6rem;
  border-inline-start: 2px solid var(--border);
  border-radius: 0 4px 4px 0;
  line-height: 1.3;
  text-align: start;
}
button:hover { background: var(--muted) }
button[aria-current] { border-color: var(--primary-text); background: var(--muted) }
