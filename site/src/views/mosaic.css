.mosaic {
  display: flex;
  flex-direction: column;
  gap: 3px;
  min-height: var(--mosaic-height, 15rem);
}

.band { display: flex; flex-basis: 0; gap: 0.5rem; min-height: 1.6rem; }

.band-name {
  flex: none;
  align-self: center;
  width: 3.6rem;
  color: var(--muted-foreground);
  font-size: 0.75rem;
  line-height: 1.1;
  overflow-wrap: anywhere;
}

.tiles { display: flex; flex: 1; gap: 3px; min-width: 0; }

.tile {
  container-type: size;
  position: relative;
  display: flex;
  flex-direction: column;
  flex-basis: 0;
  align-items: center;
  justify-content: center;
  min-width: 0.75rem;
  overflow: hidden;
  border-radius: 5px;
  background: var(--tile, var(--selected));
  line-height: 1.2;
}

.tile.unknown { background: var(--stripes); box-shadow: inset 0 0 0 1px var(--border); }

.fill {
  position: absolute;
  inset: auto 0 0;
  background: color-mix(in oklab, var(--tone) 45%, var(--card));
  transition: height 0.3s;
}

b, small { position: relative; font-size: 0.75rem; white-space: nowrap; }

.dots { display: flex; flex-wrap: wrap; justify-content: center; gap: 3px; margin: 0.35rem 0.5rem 0; }
.dots i { width: 7px; height: 7px; border: 1px solid var(--primary-text); border-radius: 50%; }
.dots i.read { background: var(--primary-text); }

@container (width < 6.5rem) or (height < 4rem) { .dots { display: none; } }
@container (width < 3.3rem) or (height < 2.1rem) { small { display: none; } }
@container (width < 1.2rem) { b { display: none; } }
