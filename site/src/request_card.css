/* A request is drawn as a catalog card, with a red rule under its heading. */
.request {
  display: grid;
  grid-template-columns: minmax(0, 1fr);
  gap: 0.65rem;
  padding: 0.75rem 1rem 0.9rem;
  border: 1px solid var(--border);
  border-radius: var(--radius);
  background: var(--card);
  overflow-wrap: anywhere;
}

.previewed { border-color: var(--extra); box-shadow: 0 0 0 1px var(--extra) }

header {
  display: flex;
  flex-wrap: wrap;
  align-items: baseline;
  gap: 0 0.45rem;
  margin-inline: -1rem;
  padding: 0 1rem 0.5rem;
  border-bottom: 1px solid var(--rule);
}

h3 :global(.equipment) { margin-left: 0.3rem; font-size: 0.8em }
.asked { font-weight: 500 }
.where { margin-left: auto }
.urgent { color: var(--rule); font-weight: 600 }
q { width: 100%; color: var(--muted-foreground); font-family: var(--font-heading); font-size: 1rem; font-style: italic }

dl { display: grid; grid-template-columns: auto minmax(0, 1fr); gap: 0.2rem 0.8rem; margin: 0; line-height: 1.35 }
dt, dd { margin: 0; font-size: 0.875rem }
dt { color: var(--muted-foreground); font-weight: 400 }
dd .link { font-size: inherit }
.harmless, .advice { font-weight: 600 }
.good { color: var(--harmless); font-weight: 600 }

footer { --gap: 0.5rem }
