.man { stroke: var(--ink); stroke-width: 3; stroke-linejoin: round; stroke-linecap: round }
.skin { fill: #f2c3a0 }
.nose { fill: #eda88c }
.cheek { fill: #ea9580; stroke: none; opacity: 0.5 }
.hair { fill: #f4f0e8; stroke-width: 2.5 }
.wool { fill: #c9763d }
.knit { fill: none; stroke: #e8ab68 }
.patch { fill: #7d4a2c; stroke-width: 2; stroke-dasharray: 3 4 }
.shirt { fill: #fbf5e4; stroke-width: 2.5 }
.button { fill: #fbf5e4; stroke-width: 1.5 }
.bow { fill: #2f6f62; stroke-width: 2.5 }
.trousers { fill: #55607a }
.sock { fill: #e8c95c }
.slipper { fill: #7b3a52 }
.pompom { fill: #f4f0e8; stroke-width: 2 }
.lens { fill: #fdfcf5; stroke-width: 2.5 }
.pupil { fill: var(--ink); stroke: none }
.line { fill: none; stroke-width: 2.5 }
.brow { fill: none; stroke: #8d8580; stroke-width: 5 }
.mouth { fill: #8c2f39; stroke-width: 2 }
.brow, .cheek { transition: translate 0.15s, opacity 0.4s }
[data-mood=startled] .brow { translate: 0 -6px }
[data-mood=blissful] .cheek { opacity: 1 }

@media (prefers-reduced-motion: no-preference) {
  .eye { transform-origin: 591px 410px; animation: blink 5s infinite }
  [data-mood=blissful] .foot { transform-origin: 634px 697px; animation: tap 0.16s infinite alternate }
}

@keyframes tap {
  to { rotate: -12deg }
}

@keyframes blink {
  0%, 95%, 100% { scale: 1 1 }
  97.5% { scale: 1.4 0.15 }
}
