.hoop { display: block; width: 100%; max-width: 24rem; margin: auto; overflow: visible }
.frame { fill: var(--linen); stroke: var(--wood); stroke-width: 8 }

.threads { fill: none; stroke: var(--proposed); stroke-width: 1.4; stroke-dasharray: 4 3; transition: opacity 200ms }
.threads.asked { stroke: var(--asked) }
.threads.locked { stroke: var(--locked); stroke-width: 2; stroke-dasharray: none }
.threads.faint { opacity: 0.12 }
.crowded .threads, .crowded .pin circle { stroke-width: 0.4 }

.pin { cursor: pointer }
.pin circle { fill: var(--foreground); stroke: var(--foreground); stroke-width: 1.2 }
.pin.no-trade circle { fill: var(--paper) }
.pin text { fill: var(--muted-foreground) }
.pin:hover text, .pin.chosen text { fill: var(--foreground); font-weight: 700 }
