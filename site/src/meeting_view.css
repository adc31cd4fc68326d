.meeting {
  position: relative; display: grid; grid-template-columns: 6rem minmax(0, 1fr); align-items: center; gap: 4px;
  width: 100%; min-height: 34px; margin: 0; padding: 2px 8px; border: 1px solid transparent; border-radius: 8px;
  background: var(--raised); font-size: 0.78rem; line-height: 1.2; text-align: start; cursor: pointer; outline-offset: -2px;
}
.meeting:hover { background: var(--line); }
.meeting[aria-current=true] { border-color: var(--gold); }
.meeting[aria-disabled=true] { cursor: progress; }

.heading :global(.note) { font-size: 0.72rem; }
.heading { display: grid; justify-items: start; gap: 1px; }
.bodies { display: grid; grid-template-columns: auto 1fr auto auto 1fr; align-items: center; gap: 0 4px; }
.bodies :global(.portrait) { width: 22px; height: 27px; }
.arrow::before { content: "→" / ""; color: var(--quiet); }

.meeting.marked { box-shadow: inset 3px 0 var(--bad); background: #3a1830; }
.mark { display: flex; align-items: center; gap: 3px; color: var(--bad); font-size: 0.72rem; font-weight: 600; }
.mark :global(svg) { flex: none; width: 12px; height: 12px; }

@media (max-width: 440px) {
  .meeting { grid-template-columns: minmax(0, 1fr); gap: 0; padding-block: 4px; }
  .heading { display: flex; flex-wrap: wrap; align-items: baseline; gap: 0 8px; }
}
