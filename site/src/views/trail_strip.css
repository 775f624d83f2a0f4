.trail { grid-column: 1 / -1; padding-block: 0.5rem 0.2rem; }
.trail > header { flex-wrap: wrap; align-items: center; }
.trail .row { --gap: 0.2rem; }

ol { display: flex; margin: 0; padding: 0.4rem 0.6rem 0.6rem 0.2rem; overflow-x: auto; list-style: none; }
li { display: flex; flex: none; align-items: center; margin: 0; }
.hint { flex: 1; padding-left: 1rem; color: var(--muted-foreground); }

.key { position: relative; display: flex; align-items: center; }
.key .paper { position: relative; display: block; width: 4.2rem; padding: 0.9rem 0.55rem 0.2rem; }
.frame-number { position: absolute; top: 0.1rem; left: 0.25rem; color: var(--blue-ink); font-size: 0.7rem; font-weight: 700; white-space: nowrap; }

/* The field sits on the line that leads to the next drawing, with its word below. */
.hold { position: relative; margin-left: 0.15rem; }
.hold span { position: absolute; inset: 100% 0 auto; color: var(--muted-foreground); font-size: 0.7rem; font-weight: 400; text-align: center; }
.hold input { width: 2.3rem; height: 1.6rem; min-height: 0; padding: 0; color: var(--muted-foreground); font-size: 0.8rem; text-align: center; }
.held input { border-color: var(--blue-pencil); color: inherit; font-weight: 700; }

/* It hangs below its drawing, so that it doesn't spread the strip out. */
.hold-until { position: absolute; top: calc(100% + 0.3rem); left: 0; height: 1.5rem; min-height: 0; padding: 0 0.45rem; font-size: 0.72rem; white-space: nowrap; }
ol:has(.hold-until) { padding-bottom: 2.3rem; }

.cut { position: absolute; top: -0.35rem; left: 3.6rem; z-index: 1; width: 1.5rem; height: 1.5rem; min-width: 0; min-height: 0; padding: 0.25rem; border-radius: 50%; }

@media (hover: hover) {
  .key:not(:hover, :focus-within) .cut { opacity: 0; }
}

/* A clip is a line from one drawing to the next, with its name above and its length below. */
.span {
  --line: var(--blue-pencil);
  display: grid;
  grid-template-rows: 1fr 1fr;
  justify-items: center;
  gap: 0.45rem;
  min-width: 4.6rem;
  padding-inline: 0.4rem;
  background: linear-gradient(var(--line), var(--line)) center / 100% 3px no-repeat;
  font-size: 0.82rem;
  font-weight: 600;
  grid-template-columns: minmax(0, 1fr);
}

.span small { color: var(--muted-foreground); font-weight: 400; }
.span.playing { --line: var(--red-pencil); color: var(--primary-text); }
