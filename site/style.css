@import "stet/look";

@palette { color: #1d6590; gray: warm }

:root {
  --font-heading: "Iowan Old Style", "Palatino Linotype", Palatino, Georgia, "Liberation Serif", serif;
  --plaster: light-dark(#f7f0e1, #131a2a);
  --paper: light-dark(#fffbf1, #1c253a);
  --button: light-dark(#ede2c9, #2a3552);
  --rule: light-dark(#e0d3b8, #323e5a);
  --grout: light-dark(#cdbd9c, #0b101c);
  --mortar: light-dark(#ebdfc5, #222c44);
  --ink: #1b1f3b;
  --cream: #fff8e6;
  --gold: #ffd27a;
  --coral: light-dark(#c2412d, #ff8f78);
}

button:not(.primary, .ghost, .plain) { background: var(--button); color: var(--foreground) }
button:not(.primary, .ghost, .plain):hover { background: var(--rule) }
#notices button { padding-inline: 0.6rem; text-decoration: none }
input:not([type="checkbox"], [type="range"]) { background: light-dark(#fff, #131a2a) }

html, body { background: var(--plaster) }

h2, h3 { font-family: var(--font-heading) }

.page { max-width: 76rem; margin-inline: auto; padding: 1rem 1.5rem 1.5rem }

.masthead { display: flex; align-items: center; gap: 0.5rem 1.25rem; margin-bottom: 1.25rem }
.masthead h1 { margin: 0; font-size: 2rem; font-weight: 700; white-space: nowrap }
.masthead h1 em { color: var(--coral); font-weight: 400 }

.masthead nav { display: flex; gap: 0.5rem; margin-inline-start: auto }

.frieze {
  display: grid;
  grid-auto-flow: column;
  grid-auto-columns: 2.75rem;
  gap: 2px;
  border-radius: 5px;
  overflow: hidden;
}

.workshop {
  display: grid;
  grid-template-columns: minmax(0, 1fr) 24rem;
  gap: 1.75rem;
  align-items: start;
}

dialog { max-width: none; background: var(--paper) }
.dialog-top { display: flex; flex-wrap: nowrap; align-items: center; justify-content: space-between; margin-bottom: 0.75rem }
.dialog-top h2 { margin: 0; font-size: 1.5rem; font-weight: 700 }

/* The album is long, and a phone has no Escape, so its Close button stays in view. */
dialog:has(.shelf) { padding-top: 0; scroll-padding-top: 4.5rem }
dialog:has(.shelf) .dialog-top { position: sticky; top: 0; z-index: 1; margin: 0; padding-block: 1rem 0.75rem; background: var(--paper) }

@media (max-width: 60rem) {
  .frieze { display: none }
}

/* On a narrow screen the panel goes under the floor. */
@media (max-width: 56rem) {
  .page { padding: 0.5rem }
  .masthead { gap: 0.5rem; margin-bottom: 0.5rem }
  .masthead h1 { font-size: clamp(1.15rem, 5.6vw, 2rem) }
  .masthead nav { gap: 0.25rem }
  .workshop { grid-template-columns: minmax(0, 1fr); gap: 0.6rem }
}

/* Beside the title, a phone has room for the buttons' words but not their icons. */
@media (max-width: 30rem) {
  .masthead h1 { font-size: 5.2vw }
  .masthead nav button { padding-inline: 0.5rem }
  .masthead nav button:not(.ghost) svg { display: none }
}
