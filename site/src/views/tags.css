.theme-tag {
  display: inline-flex;
  align-items: center;
  gap: 0.35rem;
  padding: 0.15rem 0.6rem;
  border-radius: 1rem;
  background: var(--tone-soft);
  font-size: 0.8125rem;
  font-weight: 600;
}

.theme-tag :global(svg) { flex: none; width: 0.85rem; height: 0.85rem; }
