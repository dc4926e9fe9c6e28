@import "stet/look";

/* This is only here for @custom-variant and @variant, which the build turns into plain media queries. Its layer keeps Tailwind's fonts and shadows under the look's. */
@import "tailwindcss/theme" layer(theme);

@palette { color: #2c6e61; gray: warm }

/* The kinds of screen, which every style sheet asks for by name. A narrow one has no place for the board beside the room. */
@custom-variant narrow (@media (width <= 58rem));

/* A screen is at most one of these three. So a `phone` is upright, or else too small or too tall to have the sliders beside the room. */
@custom-variant tall-tablet (@media (48rem < width <= 58rem) and (height >= 64rem));
@custom-variant sideways-phone (@media (34rem <= width <= 60rem) and (height <= 30rem));
@custom-variant phone { @media (width <= 48rem) { @variant not-sideways-phone { @slot } } }

/* A phone may also be either of these, or both. */
@custom-variant wide-phone { @variant phone { @media (width >= 24rem) { @slot } } }
@custom-variant tall-phone { @variant phone { @media (max-aspect-ratio: 2/3) { @slot } } }

:root {
  --font-heading: "Iowan Old Style", "Palatino Linotype", Palatino, Georgia, "DejaVu Serif", serif;
  --ink: #2e2630;
  --brass: #c99b52;
  --page: #fbf5e6;
}

html { background: var(--page) }

h2 { font-family: var(--font-heading) }
button.small:not(.ghost) { background: #ecdcb2 }
button.small:not(.ghost):hover:enabled { background: #e2cf9c }

.cord-red { --cord: #f0483e; --cord-text: #b3261e }
.cord-gold { --cord: #ffd02e; --cord-text: #7d5a00 }
.cord-blue { --cord: #3fa9f5; --cord-text: #1563a5 }

main {
  display: grid;
  grid-template-columns: minmax(0, 1fr) 21rem;
  gap: 0.6rem 1.5rem;
  align-items: start;
  max-width: max(70rem, 162dvh);
  margin: 0 auto;
  padding: 0.7rem 1.5rem 1.5rem;
  background: none;
}

.masthead { grid-column: 1 / -1; display: flex; flex-wrap: wrap; align-items: baseline; gap: 0 1rem }
.masthead h1 { margin: 0; font-size: 1.75rem; color: var(--ink) }
.masthead p { margin: 0; font: italic 1rem var(--font-heading); color: var(--muted-foreground) }
.theater { display: grid; gap: 0.7rem; grid-template-columns: minmax(0, 1fr) }

.explanation {
  grid-column: 1 / -1;
  display: grid;
  grid-template-columns: repeat(auto-fit, minmax(14rem, 1fr));
  gap: 1rem 2rem;
  margin-top: 1.2rem;
  padding-top: 1.2rem;
  border-top: 1px solid #d9c697;
}

.explanation h2 { margin: 0 0 0.25rem; font-size: 1rem }
.explanation p { margin: 0; color: #5f5343 }

@variant narrow {
  main { grid-template-columns: minmax(0, 1fr); padding: 0.7rem }
  .theater { display: contents }
  .masthead h1 { font-size: 1.35rem }
  .masthead p { font-size: 0.85rem }
}

/* A tall tablet has the room on top, and the controls and the board side by side below it. */
@variant tall-tablet {
  main {
    grid-template:
      "masthead masthead" auto
      "stage stage" auto
      "dashboard board" auto
      "card board" auto
      "explanation board" 1fr / minmax(0, 1fr) 21rem;
    gap: 0.7rem 1.2rem;
  }

  .stage { grid-area: stage }
  .dashboard { grid-area: dashboard }
  .list-card { grid-area: card }
  section.board { grid-area: board }
  .explanation { grid-area: explanation; margin-top: 0.3rem }
}

/* A phone on its side has the room at the left, where it stays while the controls scroll past. */
@variant sideways-phone {
  main {
    grid-template:
      "stage masthead" auto
      "stage dashboard" auto
      "stage card" auto
      "board board" auto / minmax(0, calc((100dvh - 3.75rem) * 1200 / 740)) minmax(13rem, 1fr);
    gap: 0.5rem 0.9rem;
    padding: 0.7rem;
  }

  /* It needs a box of its own, or the room would stay over the board too. */
  .theater { display: grid; grid-area: 1 / 1 / 4 / 3; grid-template: subgrid / subgrid; gap: inherit }
  .masthead { position: relative; grid-area: masthead }
  .masthead h1 { font-size: 1rem }
  .masthead p { display: none }
  .stage { grid-area: stage }
  .dashboard { grid-area: dashboard }
  .list-card { grid-area: card }
  section.board { grid-area: board; justify-self: center; width: min(100%, 26rem) }
}
