.child h2 { font: 700 1.35rem/1.2 var(--font-heading); overflow-wrap: anywhere }
.child .alert { max-width: none }
.moves { display: grid; gap: 0.35rem; margin: 0.25rem 0 0; padding: 0; list-style: none }
.moves li { display: flex; align-items: baseline; gap: 0.5rem }
.moves :global(svg) { flex: none; translate: 0 0.15em; color: var(--primary-text) }
.child hgroup { flex: 1 1 8rem }
