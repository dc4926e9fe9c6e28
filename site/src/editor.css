.piece { outline: none; cursor: grab; stroke-linecap: round }
circle { fill: transparent; stroke: var(--ink); stroke-width: 2; stroke-dasharray: 2 7 }
.chosen circle { stroke: #1563a5; stroke-width: 4; stroke-dasharray: none }
.piece:focus-visible circle { stroke-width: 7 }
.refused { stroke: #b3123f; stroke-width: 6; pointer-events: none }
