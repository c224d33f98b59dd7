#to-tell { outline: none }
article { display: flex; flex-wrap: wrap; align-items: start; gap: 0.75rem 1rem; padding-top: 1rem; border-top: 1px solid var(--border) }
article > :first-child { flex: 1 1 16rem; min-width: 0; overflow-wrap: anywhere }
h3 { margin: 0; font-size: 1.1rem }
.reason { margin: 0; color: var(--muted-foreground) }
ul { display: grid; gap: 0.3rem; margin: 0.5rem 0 0; padding: 0; list-style: none }
