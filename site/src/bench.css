.bench { display: grid; gap: 0.75rem }

.tip { margin: 0; padding: 0.6rem 0.8rem; border-radius: 8px; background: light-dark(#fdeec2, #3d3418) }
.tip:empty { position: absolute; padding: 0 }

.clue { margin: 0; font-size: 1.05rem }
.clue.stuck { color: var(--coral) }

.portrait { display: grid; grid-template-columns: 4.5rem 1fr auto; gap: 0.75rem; align-items: center }
.portrait h3 { margin: 0; font-size: 1.4rem; letter-spacing: 0.08em }
.portrait .badge { font-family: var(--font-sans); letter-spacing: 0; vertical-align: middle }
.thumbnail { border-radius: 6px; overflow: hidden }
.whereabouts { margin: 0; color: var(--muted-foreground) }

.entry { display: grid; grid-template-columns: minmax(0, 1fr) auto; gap: 0 0.5rem; max-width: none }
.entry > button { grid-area: 1 / 2; height: 2.75rem; padding-inline: 1.1rem }
.entry :global(input) {
  grid-area: 1 / 1;
  height: 2.75rem;
  font: 700 1.3rem var(--font-heading);
  letter-spacing: 0.2em;
}
.entry :global(input::placeholder) { font: 400 1rem var(--font-sans); letter-spacing: 0 }

.complaint { grid-area: 2 / 1 / auto / -1; margin: 0; color: var(--coral); font-weight: 600 }
.complaint:not(:empty) { margin-top: 0.5rem }
.more { grid-column: 1 / -1; margin: 0.25rem 0 0; color: var(--muted-foreground) }

/* The words that fit are laid out as a tray of small tiles. */
.entry :global([role="listbox"]) {
  grid-column: 1 / -1;
  display: grid;
  grid-template-columns: repeat(auto-fill, minmax(3.75rem, 1fr));
  grid-auto-rows: max-content;
  gap: 0.4rem;
  max-height: 19rem;
  margin: 0.6rem -3px 0;
  padding: 3px;
  border: 0;
  background: none;
  overflow-y: auto;
}

.entry :global([role="option"]) {
  display: block;
  padding: 0;
  border-radius: 6px;
  overflow: hidden;
  background: var(--cream);
  box-shadow: 0 0 0 1px var(--rule);
  color: var(--ink);
  cursor: pointer;
}

.entry :global([role="option"] svg) { width: 100%; height: auto; margin-bottom: -20% }

.entry :global([role="option"]:hover),
.entry:focus-within :global([role="option"][aria-selected="true"]) { box-shadow: 0 0 0 3px var(--coral) }

.option-word {
  position: relative;
  display: block;
  padding: 0.2rem 0 0.15rem;
  background: var(--cream);
  font: 700 0.85rem/1.1 var(--font-heading);
  letter-spacing: 0.08em;
  text-align: center;
}

@media (max-width: 56rem) {
  .bench { gap: 0.5rem }
  .clue { font-size: 1rem }
  .entry :global([role="listbox"]) { grid-template-columns: none; grid-auto-flow: column; grid-auto-columns: 3.9rem; overflow-x: auto }
}
