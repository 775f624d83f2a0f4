.finder { display: flex; flex-direction: column; gap: 0.45rem; font-size: 0.85rem; }

.holds { font-size: 0.8rem; }

.verdict, .outcome { color: var(--muted-foreground); font-size: 0.8rem; }
.outcome { display: flex; flex-wrap: wrap; align-items: baseline; gap: 0.25rem 0.5rem; }

footer { display: flex; flex-wrap: wrap; gap: 0.4rem; margin-top: auto; }
