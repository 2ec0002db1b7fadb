.finale {
  --medal-size: 4rem;
  display: grid;
  gap: 0.5rem;
  justify-items: center;
  padding: 1.25rem 1rem;
  border-radius: 10px;
  outline: none;
  background: linear-gradient(30deg, #9fd3cc, #d5e7cf 45%, #fde7b5);
  color: var(--ink);
  text-align: center;
}

.finale h3 { margin: 0; color: inherit; font-size: 1.9rem; font-weight: 700 }
.finale > :global(.award) { font: 1.25rem var(--font-heading) }
.finale p { margin: 0 0 0.25rem; text-wrap: balance }
.verdict { margin-bottom: 0.25rem; font-weight: 600; text-wrap: balance }
.finale button { background: var(--ink); color: var(--cream) }
