small { display: block; font-size: 0.8rem; color: #5f5343 }
.count { white-space: nowrap; font-variant-numeric: tabular-nums }
