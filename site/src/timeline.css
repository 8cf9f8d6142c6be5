.timeline { position: relative; display: grid; gap: 0.25rem; padding-block: 1.9rem 0.5rem; direction: ltr }

.seasons { position: absolute; inset: 0; display: flex; gap: 1px; overflow: hidden; border-radius: 0.5rem }
.season {
  container-type: inline-size;
  display: flex;
  flex: 1;
  align-items: start;
  gap: 0.2rem;
  min-width: 0;
  background: light-dark(oklch(0.95 var(--chroma) var(--hue)), oklch(0.29 var(--chroma) var(--hue)));
  color: light-dark(oklch(0.42 calc(var(--chroma) * 2) var(--hue)), oklch(0.85 calc(var(--chroma) * 2) var(--hue)));
  font-size: 0.72rem;
  line-height: 1.7rem;
  white-space: nowrap;
  --chroma: 0.04;
}
.season > :global(svg) { flex: none; width: 0.85rem; height: 1.7rem; margin-left: 0.3rem }
.spring { --hue: 145 }
.summer { --hue: 98 }
.autumn { --hue: 50 }
.winter { --hue: 240 }
.unlit { --chroma: 0.003 }
@container (width < 4.2rem) { .year { display: none } }
@container (width < 2.9rem) { .season > span { display: none } }

/* Each named year but the first has a line at its January. A sliver of a year at either end sticks out. */
.years { display: flex; color: var(--muted-foreground); font-size: 0.72rem; line-height: 1.2rem; white-space: nowrap; direction: ltr }
.years > div { container-type: inline-size; display: flex }
.years > div + div:has(span) { box-shadow: -1px 0 0 var(--muted-foreground) }
.years > div > span { padding-inline: 0.15rem }
.years > div:first-child { justify-content: end }
.years > div:first-child > span { margin-right: auto }
.in-short { display: none }
@container (width < 2rem) { .in-full { display: none } .in-short { display: inline } }

.today { position: absolute; top: 1.6rem; bottom: 0; border-left: 2px dotted var(--foreground) }
.today::after { content: "now"; position: absolute; top: 100%; translate: -50%; font-size: 0.68rem; line-height: 1.2 }

.track { position: relative; height: 1.75rem }
.bar {
  position: absolute;
  inset-block: 0;
  overflow: hidden;
  padding-inline: 0.35rem;
  border: 1px solid var(--card);
  border-radius: 1rem;
  font-size: 0.8rem;
  font-weight: 600;
  line-height: calc(1.75rem - 2px);
  text-align: center;
  text-overflow: ellipsis;
  white-space: nowrap;
}
.ours { background: var(--primary); color: var(--primary-foreground) }
.theirs { background: #2f5f73; color: white }
.began-earlier { border-top-left-radius: 0; border-bottom-left-radius: 0 }
.ends-later { border-top-right-radius: 0; border-bottom-right-radius: 0 }

/* A sequence shows either its track or its lanes. timeline.stet has these two widths too. */
.sequence { container-type: inline-size; display: grid; gap: 0.125rem }
.sequence > .track { display: none }
@container (width >= 15rem) { .fits-narrow > .track { display: block } .fits-narrow > .lane { display: none } }
@container (width >= 30rem) { .fits-wide > .track { display: block } .fits-wide > .lane { display: none } }

.lane { position: relative; min-width: 0 }
.lane > .bar { min-width: 4px; padding: 0 }
.label { position: relative; padding: 0.25rem 0.35rem; font-size: 0.8rem; font-weight: 600; line-height: 1.25; overflow-wrap: anywhere; pointer-events: none }
.inside { color: var(--primary-foreground); text-align: center }
.before { text-align: right }
/* Otherwise the line for today would strike through the label. */
.label:not(.inside) > span { padding: 0.15rem; border-radius: 0.25rem; background: var(--card) }
