.report-screen { display: grid; grid-template-columns: minmax(0, 1fr) 19rem; align-items: start; gap: 1.25rem; }

aside { position: sticky; top: 1rem; --gap: 0.75rem; }
aside > button { width: 100%; }

.paper { display: grid; overflow-wrap: anywhere; gap: 1rem; padding: clamp(1.25rem, 4vw, 2.75rem); }
.paper h1 { font-size: 2.1rem; }
.paper h1, .paper h3, .paper p { margin: 0; }
.paper h2 { margin: 1.25rem 0 0; color: var(--tone); font: 700 1.4rem var(--font-heading); }
.paper h3 { font-size: 1.0625rem; }

.caveat { padding-left: 1.75rem; background: var(--stripes) 0 0 / 1rem 100% no-repeat; }

.comparison { display: grid; grid-template-columns: minmax(0, 1fr); gap: 0.6rem; }
.comparison h3 { margin-top: 0.6rem; color: var(--tone); break-after: avoid; }

.figures { display: grid; gap: 0.35rem; font-size: 0.8125rem; }

.entry {
  display: grid;
  grid-template-columns: 17rem minmax(0, 1fr);
  align-items: start;
  gap: 0.75rem 2rem;
  padding-top: 1rem;
  border-top: 1px solid var(--border);
  break-inside: avoid;
}

@media screen and (width < 60rem) {
  .report-screen, .entry { grid-template-columns: minmax(0, 1fr); }
  aside { position: static; order: -1; }
}

/* A comparison's table needs the whole width sooner. */
@media screen and (width < 72rem) {
  .report-screen:has(.comparison) { grid-template-columns: minmax(0, 1fr); }
  .report-screen:has(.comparison) aside { position: static; order: -1; }
}

@media print {
  .report-screen { display: block; }
  aside { display: none; }
  .paper { padding: 0; border: 0; box-shadow: none; print-color-adjust: exact; }

  /* Chromium can lose a row of a grid that runs over several sheets, so these are plain blocks. */
  .paper, .comparison { display: block; }
  .paper > :not(h1) { margin-top: 1rem; }
  .comparison > :not(h2) { margin-top: 0.6rem; }
  .paper h2 { margin-top: 2.25rem; break-after: avoid; }
  .comparison h3 { margin-top: 1.2rem; }
  .comparison :global(tr) { break-inside: avoid; }
}
