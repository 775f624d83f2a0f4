svg { display: block; width: 100%; margin-inline: auto; }
svg :global(.stick-figure) { stroke-width: 9; }

text { fill: var(--graphite); font-size: 9.5px; text-anchor: end; }

path { stroke-linecap: round; }
.apart { stroke: var(--paper-edge); stroke-width: 3; }
.connected { stroke: var(--blue-pencil); stroke-width: 10; }
.promised { stroke: var(--red-pencil); stroke-width: 15; }
