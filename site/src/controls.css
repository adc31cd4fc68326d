.controls { display: flex; flex-wrap: wrap; align-items: center; justify-content: space-between; gap: 8px 12px; padding: 8px 12px; }
.group { display: flex; gap: 6px; }

.stepper { display: flex; align-items: center; border-radius: 8px; background: var(--raised); }
.stepper output { min-width: 4.6em; font-variant-numeric: tabular-nums; text-align: center; }

.answer { display: grid; margin-right: auto; line-height: 1.15; }
.answer small { color: var(--quiet); font-size: 0.72rem; }

.segmented { background: var(--night); }
.segmented [aria-pressed=true] { background: var(--line); }
