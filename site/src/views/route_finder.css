.finder { display: flex; flex-direction: column; gap: 0.45rem; font-size: 0.85rem; }

.fields { display: flex; gap: 0.5rem; }
.fields label { flex: 0 0 5.6rem; min-width: 0; gap: 0.1rem; font-size: 0.8rem; }
.fields label:first-child { flex-basis: 4.4rem; }
.fields label:nth-child(2) { flex: 1; }
.holds { font-size: 0.8rem; }

.verdict, .outcome { color: var(--muted-foreground); font-size: 0.8rem; }
.outcome { display: flex; flex-wrap: wrap; align-items: baseline; gap: 0.25rem 0.5rem; }

footer { display: flex; flex-wrap: wrap; gap: 0.4rem; margin-top: auto; }
