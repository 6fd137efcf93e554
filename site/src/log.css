.log { display: grid; gap: 0.2rem; margin: 0; padding: 0; list-style: none; font-size: 0.875rem }
li { display: grid; grid-template-columns: 3rem minmax(0, 1fr); margin: 0; overflow-wrap: anywhere }
time { color: var(--muted-foreground); font-variant-numeric: tabular-nums }
p { margin: 0 }
