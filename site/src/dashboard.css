.dashboard { display: flex; flex-wrap: wrap; gap: 0.6rem 1.25rem; align-items: center }
.slider { container-type: inline-size; flex: 1 1 7.5rem; display: flex; flex-wrap: wrap; align-items: center; gap: 0 0.4rem; font-size: 0.85rem }
.slider b { color: var(--cord-text) }
.slider input { flex: 1 0 100%; width: 100%; min-width: 0; margin: 0; accent-color: var(--cord-text); --primary: var(--cord-text); --primary-text: var(--cord-text); --ring: var(--cord-text) }
.keys { display: flex; gap: 2px }

/* A reading has room for two lines, and its size doesn't depend on its words, so it moves nothing. */
.tension { flex: 1; min-width: 0; height: 2.2em; display: flex; align-items: center; justify-content: end; line-height: 1.1; text-align: right; color: var(--muted-foreground); font-variant-numeric: tabular-nums }

.buttons { flex: 0 0 16.2rem; display: grid; grid-template-columns: 1fr 1fr; align-items: center; gap: 0.25rem 0.4rem }
.put-back { display: grid }
.buttons label { margin-right: 0.3rem; font-size: 0.85rem }

@container (max-width: 10.2rem) {
  .keys { display: none }
}

@variant phone, tall-tablet {
  .dashboard { display: grid; grid-template-columns: minmax(0, 1fr); gap: 0.3rem }
  .slider { display: grid; grid-template-columns: 2.4rem 1fr 4.6rem; min-height: 2.2rem }
  .slider input { grid-area: 1 / 2 }
  .keys { display: none }
}

/* Under the sliders, the buttons share one line if it's long enough. */
@variant wide-phone, tall-tablet {
  .buttons { grid-template-columns: repeat(4, auto) }
}

/* Beside the room, each slider has a whole line to itself, below its reading. */
@variant sideways-phone {
  .dashboard { display: grid; grid-template-columns: minmax(0, 1fr); gap: 0 }
  .keys { display: none }
  .buttons { margin-top: 0.1rem }
}
