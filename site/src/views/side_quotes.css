header { display: flex; align-items: center; justify-content: space-between; gap: 1rem; overflow-wrap: anywhere; }
header button { flex: none; }

section { display: grid; gap: 0.6rem; padding-top: 1rem; border-top: 1px solid var(--border); }
h3 { margin: 0; font-size: 0.875rem; overflow-wrap: anywhere; }
p { margin: 0; }
