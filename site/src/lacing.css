svg { display: block; border-radius: 8px; touch-action: none; cursor: pointer; user-select: none; stroke-linecap: round; stroke-linejoin: round }
.reach { fill: var(--cord); opacity: 0.16 }
.cursor { fill: none }
svg:focus-visible .cursor { stroke: var(--ink); stroke-width: 2 }
.guide { fill: #fffdf6; stroke: #a8894f; stroke-width: 1.5 }
.guide:hover { fill: var(--cord); stroke: var(--ink) }
polyline { fill: none; pointer-events: none }
.outline { stroke: var(--ink); stroke-width: 6.5 }
.cord { stroke: var(--cord); stroke-width: 4 }
.knot { fill: var(--cord); stroke: var(--ink); stroke-width: 1.6; cursor: ns-resize }
.knot path { fill: none }
