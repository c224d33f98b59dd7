.ring { width: 100%; max-width: 22rem; margin-inline: auto; overflow: visible }
.thread, .arrow, .padlock { fill: none; stroke: var(--thread); stroke-width: 2.2; stroke-linecap: round; stroke-linejoin: round }
circle { fill: var(--cloth) }
text { fill: var(--foreground); font-size: 15px; font-weight: 600 }

/* A proposal is only tacked together, and locking it sews it up. */
.thread { stroke-dasharray: 5 6; transition: stroke-dasharray 400ms }
.locked .thread { stroke-dasharray: 11 0 }

@media (prefers-reduced-motion: no-preference) {
  .ring:hover .thread { animation: sew 600ms linear 5 }
}

@keyframes sew { to { stroke-dashoffset: -11 } }
