.goal { fill: none; stroke: #b3123f; stroke-width: 3.5; stroke-linecap: round; stroke-linejoin: round }
.mark { stroke-dasharray: 3 10 }
.filled { stroke: #23803f; stroke-width: 8; stroke-linecap: butt }

@media (prefers-reduced-motion: no-preference) {
  .itch { animation: prickle 0.5s steps(2) infinite }
}

@keyframes prickle {
  to { scale: 1.35; rotate: 14deg }
}
