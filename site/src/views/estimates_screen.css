header { display: flex; flex-wrap: wrap; align-items: center; justify-content: space-between; gap: 0.75rem; }

.unknown-notice {
  display: flex;
  flex-wrap: wrap;
  align-items: center;
  gap: 0.5rem 1rem;
  padding: 0.6rem 1rem 0.6rem 3rem;
  border: 1px solid var(--border);
  border-radius: var(--radius);
  background: var(--stripes) 0 0 / 2rem 100% no-repeat, var(--card);
}

.unknown-notice p { flex: 1 1 18rem; margin: 0; }

.panels { display: grid; grid-template-columns: minmax(0, 1fr) 24rem; align-items: start; gap: 1.25rem; }

.ranking h2 { margin: 0; color: var(--tone); }
.row-link { font-weight: 600; }

@media (width < 68rem) { .panels { grid-template-columns: minmax(0, 1fr); } }
