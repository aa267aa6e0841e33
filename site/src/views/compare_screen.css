.setup { display: grid; grid-template-columns: 28rem minmax(0, 1fr); gap: 1.25rem; }

.lineups { display: grid; grid-template-columns: repeat(auto-fit, minmax(min(15rem, 100%), 1fr)); gap: 1rem 1.25rem; }
.lineup { display: grid; align-content: start; gap: 0.35rem; margin: 0; overflow-wrap: anywhere; }
.lineup h2, .lineup p { margin: 0; }

footer { display: flex; flex-wrap: wrap; grid-column: 1 / -1; align-items: center; align-self: end; justify-content: start; gap: 0.5rem 1rem; margin: 0; }

.caveat { margin: 0; padding-left: 1.75rem; background: var(--stripes) 0 0 / 1rem 100% no-repeat; }

.changes header { display: flex; align-items: baseline; justify-content: space-between; gap: 1rem; }
.changes h2 { margin: 0; color: var(--tone); }
.row-link { font-weight: 600; }

@media (width < 60rem) { .setup { grid-template-columns: minmax(0, 1fr); } }
