.detail { --tile: var(--secondary); display: grid; grid-template-columns: minmax(0, 1fr); gap: 1rem; }

header { display: flex; align-items: center; justify-content: space-between; scroll-margin-block: 1rem 60vh; }

.headline { margin: -0.25rem 0 0; }
.headline b { display: block; color: var(--tone); font: 700 1.9rem/1.2 var(--font-heading); }

section { display: grid; gap: 0.6rem; padding-top: 1rem; border-top: 1px solid var(--border); }
h3 { margin: 0; font-size: 0.875rem; }
