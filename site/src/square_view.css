.square { grid-column: 1 / -1; overflow: hidden; border-radius: 14px; background: var(--panel); }

.picture { position: relative; }
.picture canvas { display: block; width: 100%; height: auto; }
.picture canvas + canvas { position: absolute; inset: 0; }
