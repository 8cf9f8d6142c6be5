.size-row { display: flex; flex: 1; align-items: center; gap: 0.75rem; min-width: 0 }
.size-tag { min-width: 4.75rem }
