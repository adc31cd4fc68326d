#minutes { scroll-margin-top: 10px; }
#minutes:focus { outline: none; }
.standing { min-height: 2.6em; color: var(--outcome); font-size: 0.9rem; font-weight: 600; line-height: 1.3; }

/* A list keeps its height whatever is in it, so that nothing else moves. */
.rows { height: 16.5rem; margin: 0; padding: 4px; overflow-y: auto; border-radius: 10px; background: var(--night); list-style: none; }
.rows li { margin: 0; padding: 2px; }

.later :global(.meeting) { background: none; }
.later :global(.meeting > *) { opacity: 0.6; }
.after-gap::before { content: "⋮" / ""; display: block; color: var(--quiet); text-align: center; }

.steps { display: flex; align-items: center; gap: 6px; min-height: 2.2rem; }
.steps button { flex: none; border-color: var(--line); background: var(--raised); }
.left-out { margin-left: auto; line-height: 1.1; text-align: end; }

h3 { margin-right: auto; font-size: 1rem; font-weight: 500; }
.next { height: 13rem; }
.next:focus { outline: none; }
.resting { display: grid; place-content: center; height: 100%; text-align: center; }
