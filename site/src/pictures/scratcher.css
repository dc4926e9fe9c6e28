.scratcher { fill: none; stroke-linecap: round; stroke-linejoin: round }
.shadow { stroke: #3a2a1a; stroke-width: 22; opacity: 0.13 }
.spine { stroke: var(--ink); stroke-width: 19 }
.coil { stroke: #6f7484; stroke-width: 13; stroke-dasharray: 1.4 2.4; stroke-linecap: butt }
.rib { fill: var(--brass); stroke: var(--ink); stroke-width: 2.2 }
.threaded polyline { stroke: var(--cord); stroke-width: 2.8 }
.threaded circle { fill: var(--cord); stroke: var(--ink); stroke-width: 1.2 }

.finger { stroke: #fffdf6; stroke-width: 7 }
.finger.outline { stroke: var(--ink); stroke-width: 11.5 }
.palm { stroke: #fffdf6; stroke-width: 21 }
.palm.outline { stroke: var(--ink); stroke-width: 25.5 }

.rail { stroke: #5b4636; stroke-width: 8; stroke-linecap: butt }
.wheel { fill: #6f7484; stroke: var(--ink); stroke-width: 2.2 }
.tongs { stroke: var(--brass); stroke-width: 3.5 }
.tongs.outline { stroke: var(--ink); stroke-width: 7.5 }
.arrows, .padlock { stroke: var(--ink); stroke-width: 2.2 }
