.thing { stroke: var(--ink); stroke-width: 3; stroke-linejoin: round; stroke-linecap: round }
.passing { fill-opacity: 0.4; stroke-dasharray: 7 6; stroke-linecap: butt }
.china { fill: #fffdf6 }
.cup-handle { fill: none; stroke-width: 9 }
.cup-handle-glaze { fill: none; stroke: #fffdf6; stroke-width: 3.5 }
.willow { fill: none; stroke: #3b74b5; stroke-width: 4 }
.tea { fill: #b06a32; stroke-width: 2.5 }
.brass { fill: var(--brass) }
.jar { fill: #2c7a6b }
.shade { fill: #ffe08a }
.pleats { stroke: #e5b34c; stroke-width: 2 }
.shine { fill: none; stroke: #fff; stroke-width: 4; opacity: 0.35 }
.soap { fill: #f5a9c0 }
.stamp { fill: #b85579; stroke: none; font: bold 14px var(--font-heading); text-anchor: middle }
.suds { fill: #fff9; stroke: #7fb4c9; stroke-width: 1.5 }
.felt { fill: #453f4d }
.band { fill: #a8483c; stroke-width: 2 }
