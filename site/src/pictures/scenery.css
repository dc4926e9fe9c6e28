.paper { fill: #f3e6c8 }
.stripe { fill: #efdfbc }
.sprig { fill: #e0cfa2 }
.wainscot { fill: #8fb0a0 }
.panel { fill: #88a999; stroke: #7b9c8d; stroke-width: 3 }
.trim { fill: #759788 }
.floor { fill: #8a5d3f }
.rug { fill: #a8483c }
.rug-stitch { stroke: #e9c98d; stroke-width: 5; stroke-dasharray: 10 9 }

.sky { fill: #cfe1e2 }
.cloud { fill: #f4f1dc }
.far-roofs { fill: #b4cbd0 }
.near-roofs { fill: #9db7c0 }
.rain { stroke: #aac4cb; stroke-width: 2.5; stroke-linecap: round }
.sash { fill: none; stroke: #fbf5e4; stroke-width: 9 }
.curtain { fill: #dba58c }
.pole { stroke: #b08a5e; stroke-width: 7; stroke-linecap: round }

.frame { fill: #fbf5e4; stroke: #c9ab76; stroke-width: 7 }
.string { fill: none; stroke: #c9ab76; stroke-width: 2 }
.sketch { fill: none; stroke: #bba57c; stroke-width: 9; stroke-dasharray: 6 2.5 }
.caption { fill: #9c8358; font: italic 19px var(--font-heading); text-anchor: middle }

.wood { fill: #7c6650 }
.leg { fill: none; stroke: #7c6650; stroke-width: 8; stroke-linecap: round }
.dish { fill: none; stroke: #f8f4ea; stroke-width: 12; stroke-linecap: round }
