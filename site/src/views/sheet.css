main { min-width: 0; padding-block: 2.25rem 30vh }

header { display: flex; align-items: center; gap: 1rem; margin-bottom: 1rem; padding-inline: 0.5rem 0.6rem }
h1 { flex: 1; min-width: 0; margin: 0; font-size: 2rem; line-height: 1.25 }

ul { margin: 0; padding: 0; list-style: none; outline: none }
