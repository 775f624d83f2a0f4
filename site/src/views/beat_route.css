.beat-route { --route-height: 18rem; display: grid; grid-template-columns: minmax(0, 1fr); align-content: start; gap: 0.5rem; outline: none; }
h3 { font-size: 0.95rem; }
p { color: var(--muted-foreground); font-size: 0.85rem; overflow-wrap: anywhere; }
footer { display: flex; flex-wrap: wrap; gap: 0.4rem; }
