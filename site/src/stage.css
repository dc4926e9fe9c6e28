.stage { overflow: hidden; border-radius: 12px; box-shadow: 0 0 0 3px var(--ink), 0 10px 30px #0003 }
svg { display: block; width: 100%; max-width: none; user-select: none; touch-action: none; cursor: grab }
svg.held { cursor: grabbing }
