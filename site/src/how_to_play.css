ul { display: grid; gap: 0.35rem; margin: 0 0 1rem; padding-inline-start: 1.2rem }
h3 { margin: 1rem 0 0.25rem; font-size: 1.15rem }
p { margin: 0 0 0.5rem }

.metamorphosis { display: grid; grid-template-columns: min(9rem, 30%) 1fr; gap: 1rem; align-items: center }
.specimen { border-radius: 8px; overflow: hidden }

.medals { --medal-size: 2.5rem; margin-bottom: 0.5rem; padding: 0 }
.medals li { display: flex; align-items: center; gap: 0.6rem }
