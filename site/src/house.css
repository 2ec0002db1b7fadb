.rooms { display: grid; grid-template-columns: repeat(auto-fill, minmax(9.5rem, 1fr)); gap: 0.75rem }

.room {
  display: grid;
  gap: 0.1rem;
  justify-items: center;
  align-content: start;
  height: auto;
  padding: 0.6rem 0.25rem 0.75rem;
  border: 1px solid var(--rule);
  border-radius: 10px;
  cursor: pointer;
}

.room:hover { background: var(--plaster) }
.room[aria-current="true"] { border-color: var(--coral); box-shadow: 0 0 0 1px var(--coral) }
.room b { font: 700 1.1rem var(--font-heading) }
.room small { color: var(--muted-foreground) }
.room .done { color: light-dark(#1c7046, #7fdcae); font-weight: 700 }
.best { display: flex; align-items: center; gap: 0.35rem; margin-top: 0.2rem; font-weight: 600 }

.plinth { display: grid; place-items: center; height: 9rem; margin-bottom: 0.3rem }

.miniature {
  display: grid;
  grid-template-columns: repeat(var(--columns), min(2.1rem, 8.1rem / var(--columns)));
  gap: 1px;
  padding: 3px;
  border-radius: 4px;
  background: var(--grout);
}

.miniature > span { aspect-ratio: 1; background: var(--mortar) }

@media (max-width: 30rem) {
  .rooms { grid-template-columns: 1fr 1fr; gap: 0.5rem }
  .plinth { height: 7.5rem }
  .miniature { grid-template-columns: repeat(var(--columns), min(1.8rem, 6.6rem / var(--columns))) }
}
