@import "stet/look";

@palette { color: #8f7bff }

:root {
  --font-heading: "Iowan Old Style", "Palatino Linotype", Palatino, Georgia, "Liberation Serif", serif;
  --night: #120d24;
  --panel: #1c1636;
  --raised: #272048;
  --line: #3a3166;
  --text: #f1edff;
  --quiet: #b0a7d6;
  --gold: #ffcf66;
  --good: #6ee7b0;
  --bad: #ff8a9b;
}

html, body { background: var(--night); color: var(--text); }
h1, h2, h3, p { margin: 0; }
h1, h2, h3 { font-family: var(--font-heading); letter-spacing: 0; }

button.primary { background: var(--gold); border-color: var(--gold); color: var(--night); font-weight: 600; }
button.primary:hover { background: #ffdf99; }

.house { max-width: 1500px; margin: 0 auto; padding: 0 20px 20px; background: none; }

.masthead { display: flex; flex-wrap: wrap; align-items: center; justify-content: space-between; gap: 8px 20px; padding: 10px 0; }
.masthead h1 { display: flex; align-items: center; gap: 10px; margin-right: auto; font-size: 1.55rem; font-weight: 500; }

.masthead [role=tablist] { display: flex; gap: 5px; padding: 3px; border: 0; box-shadow: none; background: none; overflow: visible; }
.masthead [role=tab] {
  position: relative; justify-content: center; width: 34px; height: 34px; min-height: 0; margin: 0; padding: 0;
  border: 1px solid var(--line); border-radius: 17px 17px 6px 6px;
  background: var(--panel); box-shadow: none; color: var(--quiet);
}
.masthead [role=tab][aria-selected=true] { border-color: var(--gold); box-shadow: 0 0 0 2px var(--gold); color: var(--text); }

.motion-seat { position: absolute; inset: 0; display: grid; place-content: center; border-radius: inherit; }
.motion-seat.passed { background: var(--good); color: var(--night); font-weight: 700; }

main > .alert { margin-bottom: 14px; }

.chamber {
  display: grid; grid-template-columns: 460px minmax(0, 1fr); grid-template-rows: auto 1fr; align-items: start; gap: 14px;
  margin: 0; padding: 0; scroll-margin-top: 10px;
}

.desk { display: grid; gap: 14px; }

/* The minutes go below the desk, so that the square is beside them. */
.floor { display: grid; grid-row: span 2; grid-template-columns: minmax(0, 4fr) minmax(0, 5fr); gap: 14px; }

.panel { display: grid; grid-template-columns: minmax(0, 1fr); align-content: start; gap: 8px; padding: 10px 14px 14px; border-radius: 14px; background: var(--panel); }
.panel > header { display: flex; flex-wrap: wrap; align-items: center; gap: 4px; min-height: 32px; }
.panel > header h2 { margin-right: auto; font-size: 1.2rem; font-weight: 500; }
.note { color: var(--quiet); font-size: 0.82rem; }

.portrait { flex: none; width: 36px; height: 44px; }
.portrait .unknown { fill: #ffffff0d; stroke: #ffffff38; stroke-dasharray: 3 3; }
.limb-icon { width: 20px; height: 20px; }

/* What became of a crowd has one color, wherever it's shown. */
[data-outcome] { --outcome: var(--quiet); }
[data-outcome=right] { --outcome: var(--good); }
[data-outcome=wrong] { --outcome: var(--bad); }
[data-outcome=stalled] { --outcome: var(--gold); }
[data-outcome=restless] { --outcome: #dc9cff; }

@media (max-width: 1180px) {
  .chamber { grid-template-columns: 430px minmax(0, 1fr); }
  .floor { grid-template-columns: minmax(0, 1fr); }
}

@media (max-width: 900px) {
  .house { padding: 0 10px 20px; }
  .chamber { grid-template-columns: minmax(0, 1fr); grid-template-rows: none; }

  /* The first screen shows the motion and then the creatures. */
  .desk, .floor { display: contents; }
  #order-paper, #square, #body-types { order: -1; }
}

@media (max-width: 560px) {
  .masthead h1 { font-size: 1.3rem; }
  .masthead [role=tablist] { display: grid; grid-template-columns: repeat(6, 1fr); order: 1; width: 100%; }
  .masthead [role=tab] { width: auto; }
}

/* The square stays in view beside the rules and the minutes. The floor sticks by its foot, so that
   if it's taller than the window, the trial's last seats come into view first. */
@media (min-width: 1181px) and (min-height: 780px) {
  .floor { position: sticky; bottom: 20px; align-self: end; align-content: start; min-height: min(100dvh - 30px, 100%); }
}
