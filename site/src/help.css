.help { width: min(50rem, 100vw - 20px); border: 1px solid var(--line); background: var(--panel); color: var(--text); }
.help[open] { display: grid; gap: 14px; }
.help > * { margin: 0; }
p { color: var(--text); }
h2 { font-size: 1.6rem; font-weight: 500; outline: none; }
p b { color: var(--gold); }

.limbs { display: grid; grid-template-columns: repeat(auto-fit, minmax(8rem, 1fr)); gap: 8px; margin: 0; padding: 0; }
.limbs li { display: grid; justify-items: center; margin: 0; padding: 10px 4px; border-radius: 10px; background: var(--raised); }
.limbs :global(svg) { width: 32px; height: 32px; }

.help :global(dl.shortcuts) { display: grid; grid-template-columns: repeat(auto-fit, minmax(13rem, 1fr)); gap: 0 24px; margin: 0; font-size: 0.82rem; }
