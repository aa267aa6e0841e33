.bars { display: grid; grid-template-columns: fit-content(30%) 1fr auto; gap: 0.5rem 0.75rem; margin: 0; padding: 0; }
.bars li { display: grid; grid-column: 1 / -1; grid-template-columns: subgrid; align-items: center; margin: 0; }
.name { overflow: hidden; text-overflow: ellipsis; white-space: nowrap; }
.figure { line-height: 1.15; text-align: end; }
.figure > small { display: block; font-size: 0.75rem; }
