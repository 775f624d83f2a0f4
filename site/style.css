@import "stet/look";

@palette { color: #c8402f; gray: warm }

/* The desk follows the device into the dark, and the paper stays lit, as on a light table. */
:root {
  --radius: 10px;
  --font-heading: ui-rounded, "Arial Rounded MT Bold", "Trebuchet MS", system-ui, sans-serif;
  --desk: light-dark(#efe6d5, #181512);
  --panel: light-dark(#faf5ea, #26221e);
  --glow: light-dark(#fff, #54483a);
  --paper: #fffdf7;
  --paper-edge: #d3c7b0;
  --graphite: #2c2a33;
  --soft-graphite: #6b6673;
  --blue-pencil: #5fa8d8;
  --blue-ink: #2a6f9f;
  --red-pencil: #dd4b39;
}

html, body { background: var(--desk); }
h1, h2, h3, p { margin: 0; }

.app { display: grid; grid-template-columns: minmax(0, 1fr); gap: 0.75rem; max-width: 90rem; margin-inline: auto; padding: 0.6rem 1rem 1rem; }

.masthead { display: flex; flex-wrap: wrap; align-items: center; gap: 0.4rem 1.5rem; }
.masthead h1 { font-size: 1.4rem; white-space: nowrap; }
.masthead .row { --gap: 0.1rem; }
.masthead [role="tablist"] { border: 0; box-shadow: none; }
[role="tabpanel"] { padding: 0; }
.masthead h1 em { color: var(--primary-text); }

.unreadable { display: flex; flex-wrap: wrap; align-items: center; gap: 0.5rem 1rem; }

.light-table { display: grid; grid-template-columns: minmax(0, 1fr) clamp(21rem, 30%, 27rem); gap: 0.75rem; }
.beside { display: grid; grid-template: auto 1fr / minmax(0, 1fr); gap: 0.75rem; }

/* The tabs share a line with the panel's heading, so that they don't push the trail down. */
.planners { position: relative; display: grid; grid-template-columns: minmax(0, 1fr); }
.planners > [role="tabpanel"] { display: grid; grid-template-columns: minmax(0, 1fr); }
.planners > [role="tablist"] { position: absolute; top: 0.2rem; right: 1rem; z-index: 1; border: 0; box-shadow: none; }
.planners .panel > header { padding-right: 9.5rem; }

@media (width < 1000px) {
  .light-table { grid-template-columns: minmax(0, 1fr); }
  .beside { grid-template: auto / repeat(auto-fit, minmax(min(20rem, 100%), 1fr)); order: 1; }
}

.panel { min-width: 0; padding: 0.75rem 1rem; border: 1px solid var(--border); border-radius: 14px; background: var(--panel); }
.panel > header { display: flex; align-items: baseline; gap: 0.2rem 0.75rem; }
.panel > header h2 { flex: none; font-size: 1.05rem; }
.panel > header p { color: var(--muted-foreground); font-size: 0.85rem; }

.paper, .paper:hover {
  border: 1px solid var(--paper-edge);
  border-radius: 7px;
  background: var(--paper);
  color: var(--graphite);
  box-shadow: 0 2px 5px rgb(60 40 10 / 0.14);
}

.paper small { color: var(--soft-graphite); font-size: 0.88em; }

dialog.editor { width: min(52rem, 100vw - 1rem); max-width: none; background: var(--panel); }
dialog.editor form { max-width: none; }
.editor-columns { display: grid; grid-template-columns: repeat(auto-fit, minmax(min(18rem, 100%), 1fr)); align-items: start; gap: 1.25rem; }

/* A row that asks for a frame, a pose and a facing, as a timed route and a beat both do. */
.goal-fields { display: flex; gap: 0.5rem; }
.goal-fields label { flex: 0 0 5.6rem; min-width: 0; gap: 0.1rem; font-size: 0.8rem; }
.goal-fields label:first-child { flex-basis: 4.4rem; }
.goal-fields label:nth-child(2) { flex: 1 1 6rem; }

.clipped { min-width: 0; overflow: hidden; text-overflow: ellipsis; white-space: nowrap; }

.move-name { display: inline-flex; align-items: center; gap: 0.2em; max-width: 100%; overflow-wrap: anywhere; }
.move-name svg { flex: none; width: 1em; height: 1em; color: var(--red-pencil); }

/* A toast quotes a name, which may be one long word. */
[data-kind] { overflow-wrap: anywhere; }

.thumbnail { display: block; height: auto; aspect-ratio: 1; overflow: visible; }
.shadow { fill: var(--blue-pencil); opacity: 0.3; }

.stick-figure { color: var(--graphite); fill: none; stroke: currentColor; stroke-width: 6; stroke-linecap: round; stroke-linejoin: round; }
.stick-figure.onion { color: var(--blue-pencil); --hair: var(--blue-pencil); }
.stick-figure .far { stroke: color-mix(in srgb, currentColor 45%, var(--paper)); }
.stick-figure .ponytail { stroke: var(--hair, var(--red-pencil)); stroke-width: 7; }
.stick-figure .head { fill: var(--paper); stroke-width: 5; }
.stick-figure .eye { fill: currentColor; stroke: none; }

@media (width < 640px) {
  .app { padding-inline: 0.5rem; }
  .masthead { column-gap: 0.3rem; }
  .masthead h1 { font-size: 1.1rem; }
  .masthead [role="tablist"] { order: 1; width: 100%; }

  /* The stage goes above the wheel, so that a clip can be watched as it's picked. */
  .beside { display: contents; }
  .beside > :first-child { order: -1; }
  .beside > :last-child { order: 1; }

  .panel { padding-inline: 0.65rem; }
  .panel > header { flex-wrap: wrap; }
  .planners .panel > header { row-gap: 0.6rem; padding-right: 0; }
  .planners .panel > header p { flex-basis: 100%; }
}

@media (prefers-reduced-motion: reduce) {
  * { transition: none !important; }
}
