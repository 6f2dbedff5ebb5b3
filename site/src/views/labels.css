.item-label, .trail { overflow-wrap: anywhere; white-space: normal }
.done { text-decoration: line-through }
mark { padding: 0; border-radius: 2px; background: light-dark(#fbe7a1, #5e4c12); color: inherit }

.trail { color: var(--muted-foreground); font-size: 0.85rem }
.mirror { color: var(--tint) }
