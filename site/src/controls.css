.controls { display: flex; flex-wrap: wrap; align-items: start; justify-content: space-between; gap: 8px 12px; padding: 8px 12px; }
.group { display: flex; gap: 6px; }
.turnout { display: flex; flex: auto; flex-wrap: wrap; align-items: center; gap: 4px 12px; }

/* The note always has a line, and asks for no width, so nothing moves when it comes or goes. */
.omission { flex-basis: 100%; min-height: 1.2em; line-height: 1.2; contain: inline-size; color: var(--gold); }

.stepper { display: flex; align-items: center; border-radius: 8px; background: var(--raised); }
.stepper output { min-width: 5em; font-variant-numeric: tabular-nums; text-align: center; }

.answer { display: grid; line-height: 1.15; }
.answer small { color: var(--quiet); font-size: 0.72rem; }

.segmented { background: var(--night); }
.segmented [aria-pressed=true] { background: var(--line); }
