.panel {
  display: grid;
  grid-template-columns: minmax(0, 1fr);
  gap: 1rem;
  padding: 1.25rem;
  border: 1px solid var(--rule);
  border-radius: 12px;
  background: var(--paper);
}

.progress { display: grid; gap: 0.3rem }
.progress h2 { margin: 0; font-size: 1.5rem; font-weight: 700 }
.progress p { display: flex; justify-content: space-between; margin: 0; color: var(--muted-foreground) }
.progress progress { width: 100% }

.standing { display: flex; align-items: center; gap: 0.5rem; margin: -0.25rem 0 }
.standing > span { margin-inline-start: auto; color: var(--muted-foreground) }
.for-gold { margin: -0.5rem 0 0; color: var(--muted-foreground); font-size: 0.8rem }

.recut { display: flex; align-items: center; gap: 0.35rem }
.recut button:first-of-type { margin-inline-start: auto }

.tools { display: flex; flex-wrap: wrap; gap: 0.4rem 0.25rem; margin-top: -0.25rem; padding-bottom: 0.75rem; border-bottom: 1px solid var(--rule) }
.tools > div { display: flex; gap: 0.25rem }

.footnote { display: grid; gap: 0.5rem; padding-top: 1rem; border-top: 1px solid var(--rule) }
.footnote p { margin: 0; color: var(--muted-foreground) }

/* Under the floor, the panel is kept short so that both are in view. */
@media (max-width: 56rem) {
  .panel { gap: 0.6rem; padding: 0.7rem }
  .progress { grid-template-columns: auto 1fr; align-items: baseline }
  .progress h2 { font-size: 1.15rem }
  .progress p { justify-content: end }
  .progress p span:first-child, .progress progress { display: none }
  .standing { --medal-size: 1.5rem; margin: 0 }
  .for-gold { margin-top: -0.4rem }
  .tools { margin: 0; padding-bottom: 0.5rem }
}

/* A phone has room for the tools in one row, if those with words go without their icons. */
@media (max-width: 30rem) {
  .tools button:not(.icon) { padding-inline: 0.45rem; font-size: 0.875rem }
  .tools button:not(.icon) :global(svg) { display: none }
}
