.bar {
  display: flex;
  flex-wrap: wrap;
  align-items: center;
  gap: 0.6rem 1rem;
  padding: 0.7rem var(--page-margin);
  border-bottom: 1px solid var(--border);
  background: var(--card);
}

h1 { display: flex; align-items: center; gap: 0.5rem; margin: 0; font-size: 1.45rem }
h1 :global(svg) { color: var(--rule) }

.clock { display: grid; margin: 0 0 0 auto; line-height: 1.15; text-align: end }
.clock b { font-size: 1.35rem; font-variant-numeric: tabular-nums }
.practice, .tools { --gap: 0.25rem }

@media (max-width: 40rem) {
  .bar { justify-content: space-between }
  h1 { font-size: 1.3rem }
  .clock { flex: 1 0 8rem; margin: 0; text-align: start }
  .practice { order: 1; width: 100% }
  .practice button { flex: 1 }
}
