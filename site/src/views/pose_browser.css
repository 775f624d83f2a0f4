.browser { display: flex; flex-direction: column; gap: 0.4rem; }

.caption { min-width: 0; overflow: hidden; text-overflow: ellipsis; white-space: nowrap; }

/* Everything on the wheel is sized in --unit, so that it scales as one picture. */
.wheel {
  container-type: inline-size;
  position: relative;
  width: 100%;
  aspect-ratio: 100 / 59;
  margin-block: auto;
  border-radius: var(--radius);
  background: radial-gradient(closest-side, var(--glow), transparent);
  --unit: 1cqw;
}

.wheel.narrow { aspect-ratio: 100 / 114; --unit: 2cqw; }

.spokes { position: absolute; inset: 0; width: 100%; height: 100%; fill: none; }
.spokes * { vector-effect: non-scaling-stroke; stroke-linecap: round; stroke-linejoin: round; }
.orbit { stroke: var(--blue-pencil); stroke-width: 1.5; stroke-dasharray: 1 7; opacity: 0.7; }
.spoke { stroke: var(--blue-pencil); stroke-width: 2; opacity: 0.6; }
.spoke.missing { stroke: var(--red-pencil); stroke-dasharray: 4 7; }
.way { stroke: var(--red-pencil); stroke-width: 3.5; stroke-dasharray: 7 8; }

.wheel button {
  position: absolute;
  display: flex;
  flex-direction: column;
  align-items: center;
  gap: 0;
  width: calc(var(--width) * var(--unit));
  padding: calc(0.4 * var(--unit));
  font-size: max(0.68rem, 1.55 * var(--unit));
  line-height: 1.15;
  translate: -50% -50%;
  transition: left 0.45s, top 0.45s, width 0.45s, scale 0.15s;
}

.wheel button > * { max-width: 100%; }
.wheel :global(.move-name span) { overflow: hidden; text-overflow: ellipsis; white-space: nowrap; }
.wheel button :global(.thumbnail) { width: calc(var(--picture) * var(--unit)); transition: width 0.45s; }
.wheel button:not(.card-center):is(:hover, :focus-visible) { z-index: 2; scale: 1.08; }

.card-inner, .card-rescue { --width: 10.6; --picture: 7.6; }
.wheel .card-outer { --width: 8.8; --picture: 5.6; font-size: max(0.62rem, 1.3 * var(--unit)); padding-inline: 1px; }

.wheel .card-center {
  --width: 15.5;
  --picture: 12;
  z-index: 1;
  padding-top: calc(2.2 * var(--unit));
  font-size: max(0.8rem, 2 * var(--unit));
  outline: 3px solid var(--red-pencil);
  opacity: 1;
  cursor: default;
}

.wheel.narrow .card-center { --width: 13.5; --picture: 9.5; }

/* These are the peg holes of animation paper. */
.card-center::before {
  content: "▬ ● ▬";
  position: absolute;
  top: 0.4em;
  color: var(--paper-edge);
  font-size: 0.65em;
  word-spacing: 1.2em;
}

.cost {
  position: absolute;
  top: -0.5em;
  right: -0.6em;
  padding: 0.15em 0.45em;
  border-radius: 1em;
  background: var(--blue-ink);
  color: white;
  font-size: 0.9em;
  font-weight: 700;
}

.wheel .card-rescue { border: 2px dashed var(--red-pencil); }
.card-rescue .cost { top: -0.9em; right: -0.9em; background: #bd3826; }

/* A shelf keeps to one row, so that the trail under it doesn't jump about. */
.shelf { display: flex; align-items: center; gap: 0.4rem; padding: 3px; overflow-x: auto; scrollbar-width: thin; }
.shelf > * { flex: none; }
.shelf h3 { margin-right: 0.3rem; color: var(--muted-foreground); font-size: 0.8rem; }

.tag { display: flex; align-items: center; gap: 0.3rem; width: auto; max-width: 12rem; padding: 0.1rem 0.55rem 0.1rem 0.2rem; font-size: 0.8rem; }
.tag :global(.thumbnail) { flex: none; width: 1.9rem; }
.beyond .tag { border-style: dashed; box-shadow: none; }

@media (width < 640px) {
  .caption { min-height: 2lh; white-space: normal; }
  .shelf { flex-wrap: wrap; }
  .shelf h3 { width: 100%; }
}
