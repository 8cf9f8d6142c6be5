.reminders { --gap: 0.25rem }
.reminders a { display: flex; flex: 1; align-items: center; gap: 0.75rem; min-width: 0; color: inherit; text-decoration: none }
.reminders a > div { display: grid; flex: 1; overflow-wrap: anywhere }
.reminders a:hover span { text-decoration: underline }
.reminders a > :global(svg) { flex: none; color: var(--primary-text) }
