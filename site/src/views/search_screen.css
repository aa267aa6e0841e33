.result { display: inline; font: 1rem/1.5 var(--font-heading); text-align: start; white-space: normal; overflow-wrap: anywhere; }
.result mark { padding-inline: 0; }

.quoted { display: flex; flex-wrap: wrap; gap: 0.4rem; margin-top: 0.35rem; }

.quote-dialog { width: 48rem; max-width: calc(100vw - 1.5rem); }
.quote-dialog .alert { margin: 0 0 1rem; }
.quote-dialog footer { align-items: center; }
