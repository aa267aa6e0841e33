.share { font-variant-numeric: tabular-nums; white-space: nowrap; }
.share small { color: var(--muted-foreground); font-weight: 400; }
