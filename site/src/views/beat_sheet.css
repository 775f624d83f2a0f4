.beats { display: flex; flex-direction: column; gap: 0.6rem; }
.halves { display: flex; flex-wrap: wrap; gap: 0.75rem 1.25rem; }
.halves > :global(*) { flex: 1 1 15rem; min-width: 0; }
.halves > .sheet { flex: 1 1 26rem; display: grid; grid-template-columns: minmax(0, 1fr); align-content: start; gap: 0.6rem; }

form { flex-flow: row wrap; align-items: end; max-width: none; }
form button { align-self: end; }
form .alert { flex-basis: 100%; }

.sheet :global(table) { min-width: 0 !important; }
.sheet :global(:is(th, td)) { padding: 0.15rem 0.35rem; font-size: 0.85rem; }
.name { overflow-wrap: anywhere; white-space: normal; }
.actions { display: inline-flex; vertical-align: middle; }
.actions :global(button) { width: 1.9rem; min-width: 0; margin: 0; }
