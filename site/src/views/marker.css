.marker { container-type: inline-size; display: grid; grid-template-columns: minmax(0, 1fr); gap: 1rem; }
.reading { display: grid; grid-template-columns: minmax(0, 1fr); align-content: space-between; gap: 0.5rem; min-height: 8.25rem; }

.about { display: flex; align-items: center; gap: 0.75rem; margin: 0; font-size: 1.125rem; }

.tools {
  display: grid;
  grid-template-columns: repeat(2, minmax(0, 1fr));
  align-items: end;
  gap: 0.75rem;
  padding-top: 1rem;
  border-top: 1px solid var(--border);
}

.pen {
  display: grid;
  grid-template-columns: minmax(0, 1fr);
  gap: 0;
  padding: 0.45rem 0.75rem;
  border: 1px solid var(--border);
  border-left: 0.5rem solid var(--ink);
  border-radius: var(--radius);
  text-align: start;
}

.pen-feature { --ink: var(--feature-soft); --edge: var(--star); }
.pen-judgment { --ink: var(--judgment-soft); --edge: var(--primary); }

.pen[aria-pressed="true"] {
  background: color-mix(in oklab, var(--ink) 30%, var(--card));
  box-shadow: 0 0 0 2px var(--edge);
}

.pen small { color: var(--foreground); font-weight: 600; }
.pen span { overflow: hidden; text-overflow: ellipsis; white-space: nowrap; }

.topic { display: flex; align-items: center; gap: 0.75rem; }
.topic :global(input) { flex: 1; width: 100%; min-width: 0; }

.verdicts { display: flex; gap: 0.5rem; }
.verdict { flex: 1; }
.verdict:enabled { background: var(--tone); color: var(--card); }
.verdict:enabled:hover { filter: brightness(1.1); }

.marks { display: flex; flex-wrap: wrap; gap: 0.25rem 1rem; min-height: 2rem; margin: 0; padding: 0; outline: 0; }
.marks li { display: flex; align-items: center; gap: 0.4rem; max-width: 100%; margin: 0; }
.marks q { overflow: hidden; color: var(--muted-foreground); text-overflow: ellipsis; white-space: nowrap; }

@container (width < 36rem) {
  .topic, .verdicts { grid-column: 1 / -1; }
  .pen span { font-size: 0.8125rem; }
}
