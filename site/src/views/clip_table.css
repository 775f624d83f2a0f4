.stance { display: inline-flex; align-items: center; gap: 0.6rem; vertical-align: middle; }
.stance .paper { flex: none; width: 2.5rem; padding: 2px; box-shadow: none; }

.actions { display: inline-flex; vertical-align: middle; }
.actions :global(button) { width: 2.2rem; margin: 0; }
