select { width: auto }
.figures { display: flex; gap: clamp(1rem, 4vw, 2.5rem); margin: 0 }
dt { color: var(--muted-foreground); font-size: 0.8rem }
dd { margin: 0; color: var(--muted-foreground); white-space: nowrap }
dd b { color: var(--foreground); font: 700 2rem/1.1 var(--font-heading) }

.cards { display: grid; grid-template-columns: repeat(auto-fill, minmax(min(16.5rem, 100%), 1fr)); gap: 1rem; outline: none }
.empty { grid-column: 1 / -1 }
.legend { margin: 0; font-size: 0.8rem; text-align: center }
.filter { grid-column: 1 / -1; margin: 0 }
