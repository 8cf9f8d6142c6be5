.family > header { flex-wrap: wrap }
.family hgroup { flex: 1 1 10rem; min-width: 0; overflow-wrap: anywhere }

.match {
  display: grid;
  grid-template-columns: minmax(4.75rem, auto) minmax(0, 2fr) minmax(0, 3fr);
  gap: 0.75rem 1rem;
  align-items: start;
  padding-block: 1rem 0.25rem;
  border-top: 1px solid var(--border);
}
.words { display: grid; gap: 0.15rem; justify-items: start; overflow-wrap: anywhere }
.words > h3, .words > p { margin: 0 }
.promise { margin-top: 0.4rem }

@media (width < 48rem) {
  .match { grid-template-columns: auto minmax(0, 1fr) }
  .picture { grid-column: 1 / -1 }
}
