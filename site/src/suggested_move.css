.suggestion {
  display: flex;
  flex-wrap: wrap;
  align-items: start;
  gap: 0.4rem 1rem;
  padding: 0.5rem 0.75rem;
  border: 1px solid transparent;
  border-radius: var(--radius);
  background: color-mix(in srgb, var(--harmless-fill) 14%, transparent);
  font-size: 0.875rem;
  overflow-wrap: anywhere;
}

.previewed { border-color: var(--extra); box-shadow: 0 0 0 1px var(--extra) }

.suggestion > div { flex: 1 1 16rem }
p, li { margin: 0 }
ul { display: flex; flex-wrap: wrap; gap: 0 1rem; margin: 0; padding: 0; list-style: none; color: var(--harmless) }

button { border: 1px solid var(--border); background: var(--card) }
button:hover { border-color: var(--muted-foreground) }
