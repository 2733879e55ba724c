.tools { display: flex; flex-wrap: wrap; justify-content: space-between; gap: 0.4rem; margin-bottom: 0.6rem }
.row { --gap: 0.4rem; flex-wrap: nowrap }

/* These have their own room, so that the sheet doesn't move as buttons come and go. */
.row + .row { justify-content: end; flex: 1 0 13rem; min-height: 2.25rem }

/* The zoom buttons are beside this. */
.guide { min-height: 2.4rem; margin: 0.45rem 8.5rem 0 0 }

@media (width < 500px) {
  .guide { min-height: 3.6rem }
}

.layer, .ghost-layer { position: absolute; inset: 0; width: 100%; height: 100% }
.ghost-layer { pointer-events: none }
.layer { cursor: crosshair; outline-offset: -2px }

.outline { fill: none; stroke: var(--tool); stroke-width: 20; stroke-linecap: round; opacity: 0.8 }
.point { fill: var(--tool) }
.crosshair { stroke: var(--tool); stroke-width: 4 }
