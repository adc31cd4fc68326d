.editor:focus { outline: none; }
.editor :global(ul) { display: grid; gap: 8px; min-height: 0; }
.editor :global(li) { gap: 0; padding: 4px 8px 10px 2px; border: 1px solid var(--line); border-radius: 10px; background: var(--raised); }

.rule { display: grid; flex: 1; min-width: 0; }
.rule-heading { display: flex; align-items: center; gap: 10px; }
.rule-heading h3 { color: var(--gold); font-size: 1rem; }
.uses { margin-right: auto; }
.sentence { margin-top: 4px; font-size: 0.87rem; line-height: 1.35; }
.unreachable { margin-top: 4px; color: var(--bad); font-size: 0.82rem; }
.add-rule { width: 100%; border: 1px dashed #5b4f96; background: none; }
.restore { border: 1px solid var(--line); background: var(--raised); color: var(--good); }
.restore:hover { background: var(--line); }

.role {
  display: grid; grid-template-columns: 36px repeat(4, minmax(0, 1fr)) 18px repeat(4, minmax(0, 1fr)) 36px;
  place-items: center; gap: 3px; color: var(--quiet);
}
.captions { font-size: 0.66rem; letter-spacing: 0.05em; text-transform: uppercase; white-space: nowrap; }
.captions :first-child { grid-column: 2 / 6; }
.captions :last-child { grid-column: 7 / 11; }

.limb {
  position: relative; display: grid; place-items: center; width: 100%; height: 34px; min-height: 0; padding: 0;
  border: 1px dashed #51478a; border-radius: 8px; cursor: pointer; touch-action: manipulation;
}
.limb:is([data-state=either], [data-state=keep]) :global(svg) { opacity: 0.28; }
.limb:is([data-state=present], [data-state=grow]) { border: 1px solid #b9abff; background: #51439c; }
.limb:is([data-state=absent], [data-state=shed]) { border: 1px solid var(--bad); background: #3a1830; }
.limb:hover { border-color: var(--text); }

.limb::after {
  position: absolute; top: -5px; right: -3px; z-index: 1; width: 14px; height: 14px; border-radius: 50%;
  color: var(--night); font-size: 11px; font-weight: 700; line-height: 14px; text-align: center;
}
.limb[data-state=present]::after { content: "✓"; background: var(--text); }
.limb[data-state=absent]::after { content: "×"; background: var(--bad); }
.limb[data-state=grow]::after { content: "+"; background: var(--good); }
.limb[data-state=shed]::after { content: "−"; background: var(--bad); }

@media (max-width: 480px) {
  .role { grid-template-columns: repeat(4, minmax(0, 1fr)) 18px repeat(4, minmax(0, 1fr)); padding: 3px 0; }
  .role :global(.portrait) { display: none; }
  .captions :first-child { grid-column: 1 / 5; }
  .captions :last-child { grid-column: 6 / 10; }
}
