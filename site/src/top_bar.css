.bar {
  display: flex;
  flex-wrap: wrap;
  align-items: center;
  gap: 0.6rem 1.5rem;
  padding: 0.7rem var(--page-margin);
  border-bottom: 1px solid var(--border);
  background: var(--card);
}

h1 { display: flex; align-items: center; gap: 0.5rem; margin: 0; font-size: 1.45rem }
h1 :global(svg) { color: var(--rule) }

.clock { display: grid; margin: 0; line-height: 1.15; text-align: end }
.clock b { font-size: 1.35rem; font-variant-numeric: tabular-nums }
.controls { --gap: 0.25rem }
