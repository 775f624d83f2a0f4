svg { display: block; width: 100%; touch-action: none; user-select: none; }

.floor { stroke: var(--blue-pencil); stroke-width: 1.5; }

/* The clear stroke makes a joint easier to catch with a finger. */
.joint { fill: var(--blue-pencil); fill-opacity: 0.55; stroke: transparent; stroke-width: 10; outline: none; cursor: grab; }

/* The head's dot is large enough without one, and is paler so that her face shows through. */
.joint.on-head { fill-opacity: 0.2; stroke-width: 0; }

.joint:is(:focus-visible, .dragged), svg:has(.joint:hover) .nearest { fill: var(--red-pencil); }
.joint:focus-visible { stroke: var(--red-pencil); stroke-opacity: 0.25; }
.joint.dragged { cursor: grabbing; }
