.top { display: flex; align-items: center; gap: 0.3rem 0.75rem }
.top :global([role=tablist]) { flex-wrap: wrap; gap: 0.25rem; border: 0; box-shadow: none }
.top :global([role=tab]) { gap: 0.3rem; min-height: 0; margin: 0; padding: 0.25rem 0.7rem 0.25rem 0.5rem; border: 0; border-radius: 1rem; box-shadow: none; background: #f0e4c4; color: var(--ink) }
.top :global([role=tab][aria-selected=true]) { background: var(--ink); color: #fffdf6 }
.tick { display: flex; color: #23803f }
.top :global([aria-selected=true]) .tick { color: #8fe3a4 }
.rooms { flex: none; background: #f0e4c4 }
.rooms button { flex: 1; flex-direction: column; gap: 0; min-height: 0; padding: 0.15rem 0.6rem; line-height: 1.15 }
.rooms small { font-size: 0.72rem; font-weight: 400; color: #5f5343; white-space: nowrap }
.list-card :global([role=tabpanel]) { margin: 0; padding: 0.3rem 0 0 }
.instructions { display: flex; flex-wrap: wrap; align-items: center; gap: 0.3rem 0.75rem; min-height: 2.7rem }
.instructions :global(p) { flex: 1 1 11.5rem; margin: 0; line-height: 1.3 }
.instructions > :global(.primary) { min-width: 7.2rem }
progress { flex: none; width: 5rem }

/* Edit keeps the top right corner, whatever the words and tools around it. So a second tap there finds Done, and never something that edits. */
.own { display: grid; grid-template: "words tools edit" / minmax(11.5rem, 1fr) auto 7.2rem }
.own > :global(p) { grid-area: words }
.own > :global(.tools) { grid-area: tools; display: flex; flex-wrap: wrap; align-items: center; gap: inherit }
.own > :global(.primary) { grid-area: edit; align-self: start; min-width: 0; margin-top: 0.35rem }

/* The card is narrow on a phone, either way up, and beside the board on a tall tablet. */
@variant phone, sideways-phone, tall-tablet {
  .top { flex-wrap: wrap }
  .rooms { flex-basis: 100% }
  .rooms button { flex-direction: row; gap: 0.4rem; min-height: 1.9rem }
  .top :global([role=tablist]) { display: grid; flex: 1; grid-template-columns: repeat(3, 1fr) }
  .top :global([role=tab]) { min-height: 2.1rem }
  .instructions :global(p) { flex-basis: 100%; min-height: 3.9em; font-size: 0.9rem }
  progress { flex: 1 }
  .own { grid-template: "tools edit" "words words" / minmax(0, 1fr) 5.5rem }
  .own > :global(.tools) { column-gap: 0.3rem }
  .own progress { min-width: 3rem }
  .own > :global(.primary) { margin-top: 0; padding-inline: 0.3rem }
  .own > :global(.tools > button) { padding-inline: 0.3rem }
}

@variant sideways-phone {
  .rooms button { flex-direction: column; gap: 0 }
  .instructions { gap: 0.3rem }
  .instructions > :global(button) { flex-grow: 1; padding-inline: 0.3rem }
  .top :global([role=tablist]) { grid-template-columns: repeat(2, 1fr) }
  .top :global([role=tab]) { padding-inline: 0.3rem; font-size: 0.85rem }
}
