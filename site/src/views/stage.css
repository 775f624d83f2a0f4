.player { display: grid; gap: 0.5rem; padding: 0.6rem; }

.stage { display: block; width: 100%; aspect-ratio: 1.68; }
.floor { fill: none; stroke: var(--blue-pencil); stroke-width: 2.5; stroke-linecap: round; }

.counter { fill: var(--red-pencil); font: 700 16px var(--font-heading); font-variant-numeric: tabular-nums; text-anchor: end; }

.transport { display: flex; align-items: center; gap: 0.5rem; }
.transport input { flex: 1; min-width: 0; }
.transport select { width: auto; }
