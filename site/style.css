@import "stet/look";

@palette { color: #2c6e61; gray: warm }

:root {
  --font-heading: "Iowan Old Style", "Palatino Linotype", Palatino, Georgia, "DejaVu Serif", serif;
  --ink: #2e2630;
  --brass: #c99b52;
  --page: #fbf5e6;
}

html { background: var(--page) }

.cord-red { --cord: #f0483e; --cord-text: #b3261e }
.cord-gold { --cord: #ffd02e; --cord-text: #7d5a00 }
.cord-blue { --cord: #3fa9f5; --cord-text: #1563a5 }

main {
  display: grid;
  grid-template-columns: minmax(0, 1fr) 21rem;
  gap: 0.6rem 1.5rem;
  align-items: start;
  max-width: max(70rem, 162dvh);
  margin: 0 auto;
  padding: 0.7rem 1.5rem 1.5rem;
  background: none;
}

.masthead { grid-column: 1 / -1; display: flex; flex-wrap: wrap; align-items: baseline; gap: 0 1rem }
.masthead h1 { margin: 0; font-size: 1.75rem; color: var(--ink) }
.masthead p { margin: 0; font: italic 1rem var(--font-heading); color: var(--muted-foreground) }
.theater { display: grid; gap: 0.7rem; grid-template-columns: minmax(0, 1fr) }

@media (max-width: 58rem) {
  main { grid-template-columns: minmax(0, 1fr); padding: 0.7rem }
  .theater { display: contents }
  .masthead h1 { font-size: 1.35rem }
  .masthead p { font-size: 0.85rem }
}
