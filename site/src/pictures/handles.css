.board { fill: #4a362c }
.edge { stroke: var(--ink); stroke-width: 5 }
.plaque { fill: #e2c58c; font: italic 23px var(--font-heading); text-anchor: middle }
.slot { stroke: #33241e; stroke-width: 14; stroke-linecap: round }
.notches { stroke: #8a6d4c; stroke-width: 30; stroke-dasharray: 2 43 }
.pulley { fill: var(--brass); stroke: var(--ink); stroke-width: 2 }
.line { fill: none; stroke: var(--cord); stroke-width: 2.6; stroke-linejoin: round }
.line.outline { stroke: var(--ink); stroke-width: 4.4; opacity: 0.6 }
.lane { fill: transparent }
.lane, .handle { cursor: ns-resize }
.knob { fill: var(--cord); stroke: var(--ink); stroke-width: 3; stroke-linejoin: round }
.chevron, .slip { fill: none; stroke: var(--ink); stroke-width: 3.5; stroke-linecap: round; stroke-linejoin: round }
.chevron, .slip { pointer-events: none } /* They swap places in the middle of a drag. */
.skids { stroke: #fffdf6 }
.exclamation { stroke-width: 6 }
g:hover > .handle .knob { stroke: #fffdf6 }
