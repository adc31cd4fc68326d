.square { grid-column: 1 / -1; overflow: clip; border-radius: 14px; background: var(--panel); }

.picture { position: relative; }
.picture canvas { display: block; width: 100%; height: auto; }
.picture canvas + canvas { position: absolute; inset: 0; }
#crowd { cursor: pointer; }

/* The page scrolls by whole pixels, which could otherwise cut a sliver off. */
.square, #crowd { scroll-margin-block: 1px; }

.caption {
  position: absolute; inset: auto 12px 6px; display: flex; justify-content: space-between;
  color: var(--quiet); font-size: 0.78rem; font-variant-numeric: tabular-nums; pointer-events: none;
}
