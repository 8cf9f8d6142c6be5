.steps { display: grid; gap: 0.75rem }
.step { display: grid; grid-template-columns: minmax(0, 1fr) minmax(0, 1fr) 2.25rem; gap: 0.75rem; align-items: start }
.step > button { margin-top: 1.6rem; justify-self: start }

@media (width < 32rem) {
  .last { grid-template-columns: minmax(0, 1fr) }
  .last > button { margin-top: 0 }
}
