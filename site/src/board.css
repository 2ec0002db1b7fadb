/* The floor is as large as fits beside the panel, without running off the bottom of the window. */
.floor {
  display: grid;
  grid-template-columns: repeat(var(--columns), minmax(0, 1fr));
  gap: 4px;
  width: min(100%, max(24rem, (100dvh - 7.5rem) * var(--columns) / var(--rows)));
  margin-inline: auto;
  padding: 8px;
  border-radius: 12px;
  background: var(--grout);
  box-shadow: 0 0 0 1px #0002, 0 14px 30px -14px #2a1c0090;
}

.tile {
  container-type: inline-size;
  position: relative;
  display: block;
  width: 100%;
  aspect-ratio: 1;
  min-height: 0;
  padding: 0;
  border-radius: 5px;
  cursor: pointer;
}

.tile[aria-current="true"] { z-index: 1; outline: 4px solid var(--coral); outline-offset: 0 }
.tile:focus-visible { box-shadow: 0 0 0 7px var(--plaster) }

.face, .bed { position: absolute; inset: 0; border-radius: 5px; overflow: hidden }

/* The glaze catches the light along its top edge. */
.face::after {
  content: "";
  position: absolute;
  inset: 0;
  border-radius: inherit;
  background: linear-gradient(150deg, #ffffff22, transparent 40%);
  box-shadow: inset 0 1px 1px #fff7, inset 0 -2px 3px #0003;
}

.word {
  position: absolute;
  inset: auto auto 4cqi 50%;
  translate: -50% 0;
  padding: 0.2em 0.45em 0.16em 0.57em;
  border-radius: 0.25em;
  background: var(--cream);
  color: var(--ink);
  font: 700 max(0.66rem, 12.5cqi) / 1 var(--font-heading);
  letter-spacing: 0.12em;
}

.fixed .word { background: var(--ink); color: var(--gold); box-shadow: 0 0 0 1px var(--gold) }

/* An empty tile shows the combed mortar that it will be set in. */
.bed {
  --comb: light-dark(#e3d5b7, #1e273d);
  display: flex;
  flex-direction: column;
  align-items: center;
  justify-content: center;
  background: repeating-radial-gradient(circle at 0 100%, var(--mortar) 0 6cqi, var(--comb) 6.5cqi 9cqi);
  box-shadow: inset 0 2px 6px #0003;
  color: light-dark(#6a5a3a, #a9b6d4);
  font-size: max(0.6rem, 9cqi);
  line-height: 1.1;
}

.bed b { font: 700 24cqi / 1 var(--font-heading) }
.bed :global(svg) { width: 26cqi; height: 26cqi }
.tile:hover .bed { filter: brightness(1.04) }

.used-up { --mortar: light-dark(#f8dfa2, #4a3c1a); --comb: light-dark(#f2d48c, #423514); color: light-dark(#6e4a00, #ffd98a) }
.impossible { --mortar: light-dark(#f6c9bd, #54262a); --comb: light-dark(#f0b9ab, #4a2024); color: light-dark(#8f2413, #ffb3a3) }

.draft {
  position: absolute;
  inset: 0;
  display: grid;
  grid-template-columns: repeat(4, 1fr);
  gap: 3cqi;
  align-items: center;
  padding: 7cqi;
  border-radius: 5px;
  background: var(--cream);
  color: var(--ink);
  font: 700 21cqi / 1.2 var(--font-heading);
  text-align: center;
}

.draft > span { height: 1.3em; border-bottom: 2px solid #b5a47e }

@media (prefers-reduced-motion: no-preference) {
  .face { animation: settle 0.25s ease-out }

  /* A wave runs over a finished floor, from the fish to the bird. */
  .lively .tile { animation: swell 0.7s ease-in-out var(--delay) }
}

@keyframes settle { from { opacity: 0; scale: 1.15 } }
@keyframes swell { 50% { z-index: 2; scale: 1.07; filter: brightness(1.15) } }

/* Nothing interrupts a finished floor, unless someone is moving over it by keyboard. */
.lively .tile:not(:focus-visible) { outline: none }

@media (max-width: 56rem) {
  .floor {
    gap: 2px;
    width: min(100%, max(21rem, 55dvh * var(--columns) / var(--rows)));
    padding: 4px;
    border-radius: 8px;
  }

  .tile[aria-current="true"] { outline-width: 3px }
}

/* A plate leaves room for its dialog's heading and caption. */
.floor.plate { width: min(100%, max(21rem, (100dvh - 13rem) * var(--columns) / var(--rows))); box-shadow: none }
.plate .tile { cursor: auto }

@media (max-width: 30rem) {
  .floor.plate { width: auto; margin-inline: -1rem }
  .plate .word { padding-inline: 0.15em; letter-spacing: 0.02em }
}
