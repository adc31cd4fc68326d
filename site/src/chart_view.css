.mood { font-size: 0.85rem; }
.mood b { color: var(--outcome); }

canvas { display: block; width: 100%; height: 130px; border-radius: 6px; background: var(--night); }
.axis { display: flex; justify-content: space-between; margin-top: 2px; font-size: 0.72rem; }

.legend { display: flex; flex-wrap: wrap; gap: 6px; margin: 0; padding: 0; list-style: none; }
.legend li { margin: 0; }
.legend button {
  position: relative; display: flex; align-items: center; gap: 3px; min-width: 54px; margin: 0; padding: 2px 4px;
  border-bottom: 4px solid; border-radius: 6px 6px 2px 2px; background: var(--raised); font-weight: 600; cursor: pointer;
}
.legend button:is(:hover, [aria-pressed=true]) { box-shadow: 0 0 0 2px var(--text); }
.legend :global(.portrait) { width: 28px; height: 34px; }
