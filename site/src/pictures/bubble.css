path { fill: #fffdf6; stroke: var(--ink); stroke-width: 3; stroke-linejoin: round }
text { fill: var(--ink); font: italic 23px var(--font-heading); text-anchor: middle }

@media (prefers-reduced-motion: no-preference) {
  .bubble { animation: pop 0.18s ease-out }
}

@keyframes pop {
  from { translate: 0 12px; opacity: 0 }
}
