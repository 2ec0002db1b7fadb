@import "stet/look";

@palette { color: #1d6590; gray: warm }

:root {
  --font-heading: "Iowan Old Style", "Palatino Linotype", Palatino, Georgia, "Liberation Serif", serif;
  --plaster: light-dark(#f7f0e1, #131a2a);
  --paper: light-dark(#fffbf1, #1c253a);
  --rule: light-dark(#e0d3b8, #323e5a);
  --ink: #1b1f3b;
  --cream: #fff8e6;
  --gold: #ffd27a;
  --coral: light-dark(#c2412d, #ff8f78);
}

body { background: var(--plaster) }

.page { max-width: 76rem; margin-inline: auto; padding: 1rem 1.5rem 1.5rem }

.masthead { display: flex; align-items: center; gap: 0.5rem 1.25rem; margin-bottom: 1.25rem }
.masthead h1 { margin: 0; font-size: 2rem; font-weight: 700; white-space: nowrap }
.masthead h1 em { color: var(--coral); font-weight: 400 }

.frieze {
  display: grid;
  grid-auto-flow: column;
  grid-auto-columns: 2.75rem;
  gap: 2px;
  border-radius: 5px;
  overflow: hidden;
}
