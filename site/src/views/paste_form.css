textarea {
  field-sizing: fixed;
  height: 10rem;
  font: 0.8125rem/1.6 ui-monospace, Menlo, Consolas, monospace;
}

.source {
  display: flex;
  align-items: center;
  justify-content: space-between;
  gap: 1rem;
}

.source :global(button) { flex: none; }

.choices {
  display: grid;
  grid-template-columns: repeat(auto-fit, minmax(9rem, 1fr));
  gap: 1rem;
}

.left-out ul { margin: 0.25rem 0 0; padding-left: 1.1rem; }

footer { align-items: center; }

.summary { margin: 0 auto 0 0; font-weight: 600; }
