.desk { display: grid; grid-template-columns: minmax(0, 1fr) 21rem; align-items: start; gap: 2.25rem; }

header { display: flex; align-items: center; gap: 1.25rem; }
h1 { flex: none; margin: 0; }
progress { flex: 1; min-width: 0; }

.current { padding: clamp(1rem, 2.5vw, 1.75rem); padding-bottom: 1rem; }
.current.has-more { box-shadow: var(--deck-shadow); }

.offer {
  display: flex;
  flex-wrap: wrap;
  align-items: center;
  gap: 0.4rem 0.5rem;
  padding: 0.5rem 0.75rem;
  border: 1px dashed var(--border);
  border-radius: var(--radius);
  overflow-wrap: anywhere;
}

.offer button { margin-inline-start: auto; }

footer {
  position: sticky;
  bottom: 0;
  display: flex;
  align-items: center;
  gap: 1rem;
  margin-top: -0.5rem;
  padding-block: 0.6rem;
  background: var(--paper);
}

footer small { flex: 1; text-align: center; }
footer button { flex: none; }
footer .primary { min-width: 10rem; }

.finished { display: grid; place-content: center; justify-items: center; gap: 0.75rem; min-height: 20rem; text-align: center; }
.finished > :global(svg) { width: 3rem; height: 3rem; color: var(--praise); }
.finished h2 { font: 700 1.5rem var(--font-heading); }

@media (width < 60rem) {
  .desk { grid-template-columns: minmax(0, 1fr); gap: 1rem; }
}

@media (width < 34rem) {
  .offer small, .offer button { flex-basis: 100%; }
  footer { flex-wrap: wrap; justify-content: space-between; gap: 0.4rem; }
  footer small { order: -1; flex-basis: 100%; }
}
