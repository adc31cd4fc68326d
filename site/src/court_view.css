.findings { display: flex; flex-flow: row-reverse wrap; align-items: start; justify-content: center; gap: 10px; }
.summary { display: grid; flex: 1 1 160px; gap: 10px; }
.report { display: grid; justify-items: start; gap: 6px; font-size: 0.85rem; line-height: 1.35; }
.report h3 { color: var(--outcome, var(--text)); font-size: 1.35rem; }
.report button { border-color: var(--line); background: var(--raised); }
.post-mortem { display: flex; flex-wrap: wrap; gap: 6px; }

/* A button that asked for more width would push the map below the summary. */
.post-mortem button { padding-inline: 5px; white-space: normal; }

.seating { display: grid; flex: 1 1 210px; grid-template-columns: auto 1fr; max-width: 340px; line-height: 1; text-align: center; }
.upright { writing-mode: vertical-rl; rotate: 180deg; }
.across { grid-column: 2; }
.seats { display: grid; grid-template: repeat(14, minmax(0, 1fr)) / repeat(14, minmax(0, 1fr)); gap: 1px; aspect-ratio: 1; }
.seats small { place-self: center; color: var(--quiet); font-size: 0.62rem; }

.seat {
  display: grid; place-content: center; width: 100%; height: 100%; min-width: 0; min-height: 0; padding: 0;
  border-radius: 50% 50% 2px 2px; background: var(--outcome); color: var(--night);
  font-size: 10px; font-weight: 700; line-height: 1;
}
.seat[data-outcome=untried] { background: var(--line); }
button.seat { cursor: pointer; }
button.seat:hover, .seat[aria-current=true] { z-index: 1; box-shadow: 0 0 0 2px var(--text); }

.key { display: grid; gap: 2px; margin: 0; padding: 0; list-style: none; }
.key li { display: flex; align-items: center; gap: 6px; margin: 0; }
.key .seat { flex: none; width: 13px; height: 13px; }
