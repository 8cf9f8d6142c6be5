.contact { display: flex; gap: 0.5rem; align-items: baseline; white-space: pre-line; overflow-wrap: anywhere }
.contact > :global(svg) { flex: none; translate: 0 0.15em; color: var(--primary-text) }
