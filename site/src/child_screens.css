.child-form { width: 100%; max-width: 44rem; margin-inline: auto }
.child-form > footer { margin-top: 1rem }
.remove { margin-inline-end: auto; color: var(--destructive) }
