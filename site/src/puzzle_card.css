small { display: block; font-size: 0.8rem; color: #5f5343 }
.keys { display: inline-block }
.count { white-space: nowrap; font-variant-numeric: tabular-nums }

/* Its width doesn't depend on its words, so the room never moves under a piece that's being dragged. */
.place { display: inline-block; width: 14em; white-space: nowrap; font-variant-numeric: tabular-nums }
