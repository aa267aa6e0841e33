.track {
  position: relative;
  width: 100%;
  height: 1.5rem;
  border-right: 1px solid var(--border);

  /* This draws a line at every ten percent. */
  background-image: linear-gradient(90deg, var(--border) 1px, transparent 1px);
}

.track > * { position: absolute; top: 50%; translate: 0 -50%; transition: left 0.35s, width 0.35s; }
.track > .likely, .track > .truth { translate: -50% -50%; }

.range, .unknown-part { height: 0.7rem; border-radius: 2px; }
.range { background: color-mix(in oklab, var(--tone) 36%, var(--card)); }
.unknown-part { background: var(--stripes), var(--card); box-shadow: inset 0 0 0 1px var(--border); }
.whole { width: 100%; }

.likely { width: 0.8rem; height: 0.8rem; border-radius: 50%; background: var(--tone); box-shadow: 0 0 0 2px var(--card); }
.truth { width: 3px; height: 1.35rem; border-radius: 2px; background: var(--foreground); }

.around-zero { border: 0; background: linear-gradient(var(--border), var(--border)) center / 100% 1px no-repeat; }
.zero { left: calc(50% - 0.5px); width: 1px; height: 100%; background: var(--foreground); }

.legend { display: flex; flex-wrap: wrap; gap: 0.25rem 1.25rem; margin: 0; padding: 0; color: var(--muted-foreground); font-size: 0.8125rem; }
.legend li { display: flex; align-items: center; gap: 0.4rem; margin: 0; }
.legend .range, .legend .unknown-part { width: 1.5rem; }

@media (prefers-reduced-motion: reduce) { .track > * { transition: none; } }
