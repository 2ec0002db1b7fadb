.shelf { display: grid; grid-template-columns: repeat(var(--across), minmax(0, 1fr)); gap: 0.75rem; padding-bottom: 0.75rem }

h3 { margin: 0.75rem 0; font-size: 1.25rem }
h3 small { margin-inline-start: 0.35rem; font: 400 0.9rem var(--font-sans) }
small { color: var(--muted-foreground) }

.page-card {
  display: flex;
  flex-direction: column;
  align-items: center;
  gap: 0.15rem;
  padding: 0.25rem 0.25rem 0.75rem;
  border: 1px solid var(--rule);
  border-radius: 10px;
  text-align: center;
}

.open b, .blank b { font: 700 1.05rem var(--font-heading) }
.open { display: grid; gap: 0.1rem; justify-items: center; width: 100%; height: auto; padding: 0.35rem 0; border-radius: 7px; white-space: normal; cursor: zoom-in }
.open:hover { background: var(--plaster) }
.page-card > small { margin-bottom: 0.35rem }
.page-card .again { margin-top: auto }

.blank { justify-content: center; min-height: 6rem; padding: 0.25rem; border: 2px dashed var(--rule) }

.caption { --medal-size: 2.5rem; display: flex; flex-wrap: wrap; justify-content: center; align-items: center; gap: 0.25rem 1rem; margin-top: 0.75rem }
.caption small { font-size: inherit }

@media (max-width: 30rem) {
  .shelf { gap: 0.5rem; padding-bottom: 0.5rem }
}
