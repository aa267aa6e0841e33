.quotes { display: grid; gap: 0.85rem; }

figure { margin: 0; padding-left: 0.85rem; border-left: 3px solid var(--tone-soft); break-inside: avoid; }

blockquote {
  margin: 0;
  padding: 0;
  border: 0;
  color: inherit;
  font: 1.0625rem/1.5 var(--font-heading);
  overflow-wrap: anywhere;
}

.named { font-weight: 700; }
.judged { background: var(--tone-soft); }

figcaption { margin-top: 0.15rem; color: var(--muted-foreground); font-size: 0.75rem; }
