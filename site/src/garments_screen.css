.garment { display: flex; align-items: center; gap: 0.6rem }
.standing { display: grid; line-height: 1.3 }
.standing b { font-weight: 600 }
[data-status="Locked"] b { color: var(--locked) }
[data-status="Asked"] b { color: var(--asked) }
[data-status="Proposed"] b { color: var(--proposed) }
[data-status="Withdrawn"] b { color: var(--muted-foreground) }
