@import "stet/look";

@palette { color: #5b3fd1; gray: warm }

:root {
  --radius: 10px;
  --font-heading: Charter, "Iowan Old Style", Georgia, "Liberation Serif", serif;

  --paper: light-dark(#f8f5ef, #171513);
  --star: light-dark(#b97700, #f0b43c);

  /* These are the highlighters. A judgment is violet until it's called praise or a complaint. */
  --feature-soft: light-dark(#ffe98c, #5d4d10);
  --judgment-soft: light-dark(#ded5ff, #43358a);
  --complaint-soft: light-dark(#ffd2c7, #6b2a1e);
  --praise-soft: light-dark(#b9ecdd, #124f44);
  --complaint: light-dark(#c43d20, #ff8f73);
  --praise: light-dark(#0a7a68, #52d1b6);

  /* Stripes always mean "unknown". */
  --stripes: repeating-linear-gradient(135deg, light-dark(#d6d0c4, #47423b) 0 2px, transparent 2px 7px);

  /* This draws two more cards under a card. */
  --deck-shadow:
    5px 5px 0 -1px var(--card), 5px 5px 0 0 var(--border),
    10px 10px 0 -1px var(--card), 10px 10px 0 0 var(--border);
}

html, body { background: var(--paper); }

main {
  max-width: 76rem;
  margin-inline: auto;
  padding: 1.5rem clamp(1rem, 3vw, 2rem) 4rem;
}

.top {
  display: flex;
  flex-wrap: wrap;
  align-items: center;
  gap: 0 2rem;
  min-height: 3.5rem;
  padding-inline: max(clamp(1rem, 3vw, 2rem), 50% - 36rem);
  border-bottom: 1px solid var(--border);
  background: var(--card);
}

.top [role="tablist"] { align-self: stretch; margin: 0; border: 0; box-shadow: none; }
.top [role="tab"] { height: auto; min-height: 2.75rem; }
[role="tabpanel"] { margin: 0; padding: 0; }

.brand {
  display: flex;
  align-items: center;
  gap: 0.5rem;
  font: 700 1.125rem var(--font-heading);
}

.brand svg {
  box-sizing: content-box;
  padding: 0.35rem;
  border-radius: 0.5rem;
  background: #ffe066;
  color: #2b2200;
}

.example-notice {
  margin: 0;
  padding: 0.4rem 1rem;
  background: var(--selected);
  font-size: 0.8125rem;
  text-align: center;
}

.stars { color: var(--star); letter-spacing: 0.08em; white-space: nowrap; }
.stars .unlit { color: var(--border); }

/* Anything inside one of these takes its colors from `--tone` and `--tone-soft`. */
.feature { --tone: var(--star); --tone-soft: var(--feature-soft); }
.complaint { --tone: var(--complaint); --tone-soft: var(--complaint-soft); }
.praise { --tone: var(--praise); --tone-soft: var(--praise-soft); }

mark {
  padding: 0.1em 0.15em;
  border-radius: 0.2em;
  background: var(--tone-soft, var(--feature-soft));
  color: inherit;
  box-decoration-break: clone;
}

.screen { display: grid; grid-template-columns: minmax(0, 1fr); gap: 1.25rem; }
.screen hgroup { margin: 0; }

@media (width < 57rem) {
  .top { column-gap: 0.5rem; }
  .brand { min-height: 3.25rem; }
  .top [role="tablist"] { order: 1; flex-basis: 100%; }
}

@media (width < 28rem) {
  .top [role="tablist"] { justify-content: space-between; gap: 0; }
  .top [role="tab"] { padding-inline: 0; }
}

@media print {
  html, body { background: none; }
  .top, .example-notice button { display: none; }
}
