.board { display: grid; gap: 0.4rem; padding: 0.6rem 0.6rem 0.7rem; border-radius: 12px; background: #f4e9cd; box-shadow: 0 0 0 1px #d9c697 }
header { display: flex; align-items: center; gap: 0.1rem }
h2 { margin: 0 auto 0 0.2rem; font-size: 1.05rem }
p { margin: 0 0.2rem; font-size: 0.78rem; line-height: 1.35; color: #5f5343 }
label { margin: 0 0.2rem; font-size: 0.85rem }
.keys { display: none }
.board:has(:global([role=slider]):focus-visible) .keys { display: block }

.sheet { display: grid; grid-template-columns: minmax(0, 1fr) repeat(3, 72px); gap: 4px }
.heading { display: flex; align-items: center; height: 26px; font-size: 0.72rem; color: #5f5343 }
.joints-heading { justify-content: space-between; padding: 0 2px 0 10px }
.flip { justify-content: center; gap: 0.25rem; width: 100%; font-size: 0.85rem; font-weight: 700; color: var(--cord-text) }

ol { margin: 0; padding: 0; list-style: none }
li { display: grid; grid-template-columns: 15px 28px 1fr; align-items: center; gap: 2px; height: 26px; margin: 0; padding-right: 3px; border-radius: 6px }
.index { font-size: 0.68rem; text-align: right; color: #5f5343; font-variant-numeric: tabular-nums }
.spring { height: 24px; min-height: 0; padding: 2px; border-radius: 6px; color: #7a6a50 }
.spring:hover { background: #fffdf6 }
.spring svg { display: block; width: 24px; fill: none; stroke: currentColor; stroke-width: 1.5; stroke-linejoin: round; stroke-linecap: round }
.spring[data-spring=soft] { background: #d5ead9; color: #1f6b45 }
.spring[data-spring=stiff] { background: #dccbea; color: #54307a }
.spring[data-spring=pinned] { background: var(--ink); color: #fffdf6 }
.gauge { width: 100%; height: 10px; border-radius: 3px; fill: #2c6e61; background: linear-gradient(#a8894f 0 0) center / 1px 100% no-repeat #e6d7b0 }
.touching { background: #ffc98a }
.touching .gauge { fill: #b4470b }

/* The tooltips widget moves a tip to wherever it fits, which here is over springs and guides. So these have fixed places: a spring's over its number, and a cord's above its heading. */
li, .lane { position: relative }
.tip { display: none; position: absolute; padding: 0.2rem 0.4rem; border-radius: 6px; background: var(--ink); color: #fffdf6; font-size: 0.8rem; line-height: 1.2; white-space: nowrap; pointer-events: none }
li .tip { right: calc(100% - 16px) }
.lane .tip { right: 0; bottom: 100% }
:focus-visible + .tip { display: block }

/* Where there are only fingers, a tap would leave the tip showing. */
@media (any-hover: hover), not (pointer: coarse) {
  :hover + .tip { display: block }
}

/* The board may reach nearly to the window's edge. */
@variant narrow {
  li .tip { padding-inline: 1px; font-size: 0.68rem }
}
