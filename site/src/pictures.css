.picture { width: 2.25rem; height: 2.25rem; flex: none; padding: 2px; border-radius: 25%; background: var(--cloth) }
.shape { stroke: #33261f; stroke-width: 1.1; stroke-linejoin: round; stroke-linecap: round }
