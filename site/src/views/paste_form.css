textarea {
  field-sizing: fixed;
  height: 10rem;
  font: 0.8125rem/1.6 ui-monospace, Menlo, Consolas, monospace;
}

.source {
  display: flex;
  flex-wrap: wrap;
  align-items: center;
  gap: 0.5rem 1rem;
}

.source small { flex: 1 1 15rem; }
.source :global(button) { flex: none; }

.choices {
  display: grid;
  grid-template-columns: repeat(auto-fit, minmax(11rem, 1fr));
  gap: 1rem;
}

.left-out ul { margin: 0.25rem 0 0; padding-left: 1.1rem; }

footer { align-items: center; }

.summary { margin: 0 auto 0 0; font-weight: 600; }
