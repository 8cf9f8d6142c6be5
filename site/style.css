@import "stet/look";

/* The build works out the page's colors from this one. `stet doc PAGE-PARTS.look` has the other settings, and the classes. */
@palette { color: #b4492d; gray: warm }

:root {
  --font-size: 0.9375rem;
  --radius: 0.75rem;
  --font-heading: "Iowan Old Style", Georgia, serif;
}

main > hgroup { margin-bottom: 1.5rem }
.card > header { margin-bottom: 0 }
.shell nav .badge { padding-inline: 0.45rem; border-radius: 1rem; background: var(--primary); color: var(--primary-foreground); font-weight: 700 }

/* On a tablet, the links leave no room for the name. */
@media (40rem <= width < 62rem) { .brand > span { display: none } }

.desk-links { display: flex; flex-wrap: wrap; column-gap: clamp(0.75rem, 4vw, 1.5rem); border-bottom: 1px solid var(--border) }
.desk-links a { padding-block: 0.5rem; color: var(--muted-foreground); font-weight: 500; text-decoration: none }
.desk-links a[aria-current] { color: var(--foreground); box-shadow: 0 2px 0 var(--primary) }

.sign-in { width: 100%; max-width: 24rem; margin-inline: auto }
.signed-out { visibility: hidden }
.sign-in-again { width: 26rem; border: 0; background: none; box-shadow: none }
.sign-in-again[open] { display: grid; gap: 1rem }
.sign-in-again > .row { order: -1 }
.sign-in-again::backdrop { background: var(--background) }
fieldset[name=code] { display: contents }

/* A size is drawn like the tag that's sewn into a collar. */
.size-tag {
  display: inline-block;
  flex: none;
  min-width: 2.75rem;
  padding: 0.3rem 0.55rem;
  border-radius: 0.4rem;
  background: color-mix(in oklab, var(--primary) 9%, var(--card));
  outline: 1px dashed var(--primary);
  outline-offset: -3px;
  color: var(--foreground);
  font-weight: 700;
  text-align: center;
  white-space: nowrap;
}

.group-heading { margin-block: 1.75rem 0.75rem }

/* Something that another parent wrote. */
.quote {
  padding-inline-start: 0.75rem;
  border-inline-start: 3px solid var(--border);
  font-style: italic;
  white-space: pre-line;
  overflow-wrap: anywhere;
}
