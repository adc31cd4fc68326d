.order-paper { position: relative; display: grid; gap: 6px; padding: 16px 18px 12px; border-radius: 14px; background: #f6eedc; color: #4a3f5e; }
.order-paper:focus { outline: none; }
h2 { font-size: 1.45rem; font-weight: 500; line-height: 1.2; color: #20173a; }
em { color: #9c2f52; }

.eyebrow, .stamp { font-size: 0.75rem; font-weight: 600; letter-spacing: 0.08em; text-transform: uppercase; }
.stamp {
  position: absolute; top: -4px; right: 10px; padding: 0 6px; border: 3px double; border-radius: 6px;
  background: var(--good); color: #0b3d2a; font-size: 0.64rem; rotate: 3deg;
}

@media (prefers-reduced-motion: no-preference) {
  .stamp { animation: stamp 0.3s ease-in; }
}
@keyframes stamp { from { scale: 2.5; opacity: 0; } }

details { margin: 0; padding: 0; border: 0; }
summary { width: fit-content; margin: 0; padding: 2px 0; color: #5a3fb0; font-size: 0.87rem; font-weight: 600; }
.hint { margin: 4px 0 8px; font-style: italic; }
button { border: 1px solid #b9ab92; background: none; color: #20173a; }
button:hover { background: #eadfc6; }
