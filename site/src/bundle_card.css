.bundle { display: flex; gap: 1rem; align-items: start }
.details { flex: 1; min-width: 0; overflow-wrap: anywhere; --gap: 0.5rem }
.details h3 { margin: 0 }
.reach { white-space: pre-line }
