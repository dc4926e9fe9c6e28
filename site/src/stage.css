.stage { position: relative; overflow: clip; background: #8a5d3f; border-radius: 12px; box-shadow: 0 0 0 3px var(--ink), 0 10px 30px #0003 }
svg { display: block; width: 100%; max-width: none; user-select: none; touch-action: none; cursor: grab }
svg.bolted { cursor: default }
svg.editing { cursor: crosshair }
svg.held { cursor: grabbing }

/* It lies over the top of the room, so it's in view when the room is, and it takes no space and no presses. */
.notice { position: absolute; inset: 0.3rem 0.3rem auto; margin: 0; text-align: center; pointer-events: none; user-select: none }
.passage { display: inline-block; padding: 0.15rem 0.6rem; border: 1.5px dashed var(--ink); border-radius: 0.7rem; background: #fffdf6e6; color: var(--ink); font-size: 0.9rem; line-height: 1.25 }

/* The bubble is too small to read on a phone, so there his words are a subtitle. Elsewhere they're for screen readers. */
.speech { position: absolute; inset: auto 0 0; margin: 0; opacity: 0; pointer-events: none }

@variant phone, sideways-phone {
  svg :global(.bubble) { display: none }
  .passage { font-size: 0.75rem }
  .speech { position: static; min-height: 1.7rem; opacity: 1; background: #8a5d3f; color: #fffdf6; font: italic 0.85rem/1.4rem var(--font-heading); text-align: center }
}

/* A phone has no room for the handles, and uses the sliders. */
@variant phone {
  svg { width: calc(100% * 1200 / 1010) }
}

/* A finger in the room doesn't scroll the page, so the room must never fill the screen. */
@variant narrow {
  .stage { justify-self: center; width: min(100%, 110dvh) }
}

/* The room stays in sight while the board is scrolled to. */
@variant tall-phone {
  .stage { position: sticky; top: 4px; z-index: 1 }
}

/* On a tall tablet, 44rem is left for the title and the board's twenty joints. */
@variant tall-tablet {
  .stage { width: min(100%, calc((100dvh - 44rem) * 1200 / 740)) }
}

/* The room stays in sight while the sliders and the card scroll past it. */
@variant sideways-phone {
  .stage { position: sticky; top: 0.7rem; align-self: start; width: 100% }
}
