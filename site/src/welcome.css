.welcome {
  display: grid;
  grid-template-columns: minmax(0, 3fr) minmax(0, 2fr);
  gap: 3rem;
  align-content: center;
  align-items: center;
  max-width: 64rem;
  min-height: 100dvh;
  margin-inline: auto;
  padding: 2rem 1.25rem;
}
.pitch h1 { margin-block: 0.75rem; font-size: clamp(2rem, 5vw, 3rem); line-height: 1.1 }
.lead { color: var(--muted-foreground); font-size: 1.2rem }

.how { display: grid; grid-column: 1 / -1; grid-template-columns: repeat(auto-fit, minmax(14rem, 1fr)); gap: 1.5rem 2.5rem; max-width: none; margin: 0; padding: 0; list-style: none; counter-reset: step }
.how li { display: grid; gap: 0.25rem; align-content: start; margin: 0; padding-top: 0.75rem; border-top: 2px dashed var(--border); color: var(--muted-foreground); counter-increment: step }
.how strong { color: var(--foreground) }
.how strong::before { content: counter(step) ". "; color: var(--primary-text) }

.clothesline { width: 100%; height: auto; stroke-linecap: round; stroke-linejoin: round }
.line { fill: none; stroke: var(--muted-foreground); stroke-width: 1.5 }
.shirt { fill: currentColor; stroke: currentColor; stroke-width: 3 }
.stripes { stroke: #fff8; stroke-width: 4 }
.pegs { stroke: #8a6240; stroke-width: 4 }
.spring { color: #7cb57f }
.summer { color: #e8bd4a }
.autumn { color: #d06c45 }
.winter { color: #5b93b8 }

@media (width < 48rem) { .welcome { grid-template-columns: minmax(0, 1fr); gap: 1.5rem } }
