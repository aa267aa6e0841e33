.welcome {
  display: grid;
  grid-template-columns: repeat(auto-fit, minmax(min(26rem, 100%), 1fr));
  align-items: start;
  gap: 2.5rem 4rem;
  padding-top: clamp(1.5rem, 7vh, 4rem);
}

.unavailable { grid-column: 1 / -1; margin: 0; }

.pitch { display: grid; gap: 1.5rem; }

h1 { margin: 0; font-size: clamp(2.1rem, 4.2vw, 3.3rem); line-height: 1.08; letter-spacing: -0.02em; }
h1 em { color: var(--primary-text); }

.lead { margin: 0; font-size: 1.125rem; color: var(--muted-foreground); }

.try { height: 2.75rem; padding-inline: 1.1rem; font-size: 1rem; }

figure {
  margin: 0.5rem 0.75rem 0.75rem 0;
  padding: 1.25rem 1.5rem;
  rotate: -1deg;
  box-shadow: var(--deck-shadow);
}

blockquote {
  margin: 0.25rem 0 0;
  padding: 0;
  border: 0;
  color: inherit;
  font: 1.35rem/1.7 var(--font-heading);
}

ol {
  display: grid;
  grid-template-columns: repeat(auto-fit, minmax(8rem, 1fr));
  gap: 1.25rem;
  padding: 0;
  list-style: none;
  color: var(--muted-foreground);
}

li { margin: 0; }
li b { display: block; color: var(--foreground); }
li b::before { content: counter(list-item) ". "; color: var(--primary-text); }

.start { padding: 1.5rem; }
