.route { display: flex; flex-wrap: wrap; gap: 0.25rem; max-height: var(--route-height, 6rem); margin: 0; padding: 0; overflow-y: auto; list-style: none; }
.route li { display: flex; align-items: baseline; gap: 0.3rem; margin: 0; padding: 0 0.35rem; box-shadow: none; font-size: 0.76rem; }
.route .held { border: 1px dashed var(--blue-ink); color: var(--blue-ink); font-weight: 600; overflow-wrap: anywhere; }
