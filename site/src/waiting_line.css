.who { display: inline-flex; align-items: center; gap: 0.35rem; overflow-wrap: anywhere }

.allowance { display: inline-flex; align-items: center; gap: 0.5rem; white-space: nowrap }
.allowance.over { color: var(--over-limit); font-weight: 600 }

.gauge { display: flex; width: 4rem; height: 0.45rem; overflow: hidden; border-radius: 1rem; background: var(--border) }
.gauge i { background: var(--within-limit-fill) }
.over .gauge i { background: var(--over-limit-fill) }

.line :global(tr) { --row-background: var(--card) }
.would { color: var(--extra) }
