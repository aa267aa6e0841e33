.study-menu { display: flex; gap: 0.25rem; margin-left: auto; }

.adding { width: 38rem; max-width: calc(100vw - 1.5rem); }
.adding > p { margin-bottom: 1rem; }
