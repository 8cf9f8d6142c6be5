.next-steps { display: grid; grid-template-columns: repeat(auto-fit, minmax(min(100%, 13rem), 1fr)); gap: 0.5rem 0.75rem }
.next-steps:not(:has(a)) { display: none }
.next-step {
  display: flex;
  align-items: center;
  gap: 0.75rem;
  padding: 0.6rem 1rem;
  border-radius: var(--radius);
  background: color-mix(in oklab, var(--primary) 10%, var(--card));
  color: var(--foreground);
  line-height: 1.25;
  text-decoration: none;
}
.next-step:hover { background: color-mix(in oklab, var(--primary) 18%, var(--card)) }
.next-step strong { color: var(--primary-text); font: 700 1.75rem/1.2 var(--font-heading) }
.next-step span { flex: 1 }
.next-step > :global(svg) { flex: none; color: var(--primary-text) }
