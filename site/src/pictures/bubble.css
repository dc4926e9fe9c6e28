path { fill: #fffdf6; stroke: var(--ink); stroke-width: 3; stroke-linejoin: round }
text { fill: var(--ink); font: italic 23px var(--font-heading); text-anchor: middle }

@media (prefers-reduced-motion: no-preference) {
  .bubble { transform-origin: 634px 396px; animation: pop 0.18s ease-out }
}

@keyframes pop {
  from { scale: 0.6; opacity: 0 }
}
