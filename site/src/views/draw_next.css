.draw-next { display: grid; grid-template: auto 1fr / minmax(0, 3fr) minmax(0, 2fr); gap: 0.75rem; }
.overview { grid-area: 1 / 2 / 3; align-self: start; position: sticky; top: 0.75rem; --gap: 0.6rem; }
.panel > header { flex-wrap: wrap; }
.ideas, .dead-ends { align-content: start; padding-bottom: 1rem; }

@media (width < 1000px) {
  .draw-next { grid-template: auto / minmax(0, 1fr); }
  .overview { grid-area: auto; position: static; }
}

ol { display: grid; grid-template-columns: repeat(auto-fill, minmax(13rem, 1fr)); gap: 0.8rem; margin: 0; padding: 0; list-style: none; }
ol:empty { display: none; }
li { display: grid; grid-template-columns: minmax(0, 1fr); gap: 0.6rem; margin: 0; padding: 0.8rem; }
li.shown { outline: 3px solid var(--red-pencil); }

.link-ends { display: grid; grid-template-columns: minmax(0, 1fr) auto minmax(0, 1fr); align-items: center; color: var(--red-pencil); }
figure { margin: 0; color: var(--graphite); text-align: center; }
figure :global(.thumbnail) { width: 100%; max-width: 7rem; margin-inline: auto; }
figcaption { display: grid; margin-top: 0.3rem; color: inherit; line-height: 1.25; }

.worth { display: flex; flex-wrap: wrap; align-items: center; justify-content: center; gap: 0 0.5rem; }
.worth b { color: var(--blue-ink); font-size: 1.15rem; }
.worth small { width: 100%; text-align: center; }

.all-clear { padding-block: 1.5rem; color: var(--muted-foreground); text-align: center; }

.legend { display: flex; align-items: baseline; gap: 0.5rem; font-size: 0.85rem; }
.legend::before { content: ""; flex: none; width: 0.7rem; height: 0.7rem; border-radius: 50%; background: var(--blue-pencil); }
.legend.red::before { background: var(--red-pencil); }
