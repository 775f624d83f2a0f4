ul { display: grid; grid-template-columns: repeat(auto-fill, minmax(8.4rem, 1fr)); gap: 0.8rem; margin: 0; padding: 0; outline: none; list-style: none; }
li { margin: 0; }

.pose > button { display: grid; grid-template-columns: minmax(0, 1fr); gap: 0; width: 100%; padding: 0.6rem 0.6rem 0; text-align: center; }
.pose :global(.thumbnail) { width: 100%; margin-bottom: 0.3rem; }
.tools { display: flex; justify-content: center; padding: 0.2rem; }

.new { display: grid; place-content: center; justify-items: center; gap: 0.4rem; width: 100%; height: 100%; min-height: 10rem; border: 2px dashed var(--primary); border-radius: 7px; color: var(--primary-text); font-weight: 700; }
.new :global(svg) { width: 2rem; height: 2rem; }
