.stance { display: inline-flex; align-items: center; gap: 0.6rem; vertical-align: middle; }
.stance .paper { flex: none; width: 2.5rem; padding: 2px; box-shadow: none; }
