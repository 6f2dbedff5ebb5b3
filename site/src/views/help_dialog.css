.help { width: min(50rem, 100vw - 1.5rem); max-width: none }
p { margin-block: 0.6rem }
.keys { display: block; margin-top: 1rem; columns: 20rem; column-gap: 2.5rem }
.keys > :global(*) { break-inside: avoid }
