.who { overflow-wrap: anywhere }
.wants, .wait { white-space: nowrap }

.actions { display: inline-flex; align-items: center; white-space: nowrap }

.allowance { display: inline-flex; align-items: center; gap: 0.5rem; white-space: nowrap }
.allowance.over { color: var(--over-limit); font-weight: 600 }

.gauge { display: flex; width: 3.5rem; height: 0.45rem; overflow: hidden; border-radius: 1rem; background: var(--border) }
.gauge i { background: var(--within-limit-fill) }
.over .gauge i { background: var(--over-limit-fill) }

/* In a narrow window, names and turns wrap, so that the buttons stay in sight. */
.line :global(table) { min-width: 0 !important }
.line :global(tr) { --row-background: var(--card) }
.line :global(td) { white-space: normal }
.would { display: inline-block; color: var(--extra) }
