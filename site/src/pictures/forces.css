.forces { stroke-linecap: round; stroke-linejoin: round }
.wedge { fill: #ff7fb055; stroke: #ffb3d1; stroke-width: 1.5 }
.push { stroke: #d1105a; stroke-width: 3.5 }
.spot { fill: #d1105a; stroke: #fff; stroke-width: 1.5 }
.load rect { fill: var(--ink); opacity: 0.88 }
.load text { fill: #fffdf6; font-size: 20px; text-anchor: middle; font-variant-numeric: tabular-nums }
