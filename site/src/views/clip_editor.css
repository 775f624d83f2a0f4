.stack { --gap: 0.7rem; }

.stance { display: grid; grid-template-columns: minmax(0, 1fr) auto; align-items: end; gap: 0.5rem; }
.motion { display: grid; grid-template-columns: repeat(3, minmax(0, 1fr)); gap: 0.8rem; }
