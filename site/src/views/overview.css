.overview { display: grid; grid-template-columns: minmax(0, 1fr); gap: 0.625rem; }
ul { margin: 0; padding: 0; list-style: none; }

.figures { display: flex; flex-wrap: wrap; gap: 0.25rem 2rem; align-items: baseline; justify-content: space-between; }
.headline strong { margin-inline-end: 0.5rem; font-size: 1.125rem; }
.headline span, .legend { color: var(--muted-foreground); }
.legend { display: flex; flex-wrap: wrap; gap: 0.125rem 1rem; font-size: 0.8125rem; }
.legend b { color: var(--foreground); }

.bar { display: flex; gap: 2px; height: 0.625rem; overflow: hidden; border-radius: 1rem; }
.bar div { min-width: 3px; background: var(--tint); }

.components { display: grid; grid-template-columns: repeat(auto-fit, minmax(10rem, 1fr)); gap: 0.625rem; }

.component {
  display: grid;
  grid-template-columns: minmax(0, 1fr) auto;
  align-content: start;
  column-gap: 0.5rem;
  margin: 0;
  padding: 0.5rem 0.625rem;
  border: 1px solid var(--border);
  border-radius: var(--radius);
  background: var(--card);
}

.component.is-cleared { border-color: var(--tint); background: color-mix(in oklab, var(--tint) 9%, var(--card)); }
.component h2 { overflow: hidden; font: 600 0.875rem/1.5 var(--font-sans); text-overflow: ellipsis; white-space: nowrap; }
.component .name { white-space: nowrap; }
.component small, .percent { color: var(--muted-foreground); }
.component small, .component :global(.verdict), .mosaic { grid-column: 1 / -1; }

.mosaic { position: relative; height: 4.5rem; margin: 0.25rem -1px 0.375rem; }

.tile {
  position: absolute;
  container-type: size;
  border: 1px solid var(--card);
  border-radius: 4px;
  background: color-mix(in oklab, var(--tint) 80%, white);
}

/* A label has up to three lines, if its tile has room for them. The tooltip has all of it. */
.tile span {
  display: none;
  -webkit-box-orient: vertical;
  -webkit-line-clamp: 1;
  max-height: 100%;
  overflow: hidden;
  padding: 1px 3px 0;
  color: #17130c;
  font-size: 0.625rem;
  line-height: 0.75rem;
  text-overflow: ellipsis;
}

@container (min-width: 34px) and (min-height: 16px) { .tile span { display: -webkit-box; } }
@container (min-height: 1.625rem) { .tile span { -webkit-line-clamp: 2; } }
@container (min-height: 2.375rem) { .tile span { -webkit-line-clamp: 3; } }
.tile.faded { opacity: 0.2; }
.tile.opens:hover { cursor: pointer; opacity: 0.75; }

@media (prefers-reduced-motion: no-preference) {
  .tile, .component { transition: background-color 0.6s, opacity 0.2s 0.1s; }
  .bar div { transition: flex-grow 0.6s; }
}

/* On a phone the components scroll sideways, so that the board isn't pushed out of sight. */
@media (max-width: 40rem) {
  .components { grid-auto-columns: minmax(10rem, 1fr); grid-auto-flow: column; overflow-x: auto; }
}
