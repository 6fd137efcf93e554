/* A long list scrolls by itself, so that the buttons stay in sight. */
.choices { max-height: 50dvh; overflow-y: auto; border-top: 1px solid var(--border) }

.choice { padding: 0.5rem 0.25rem; overflow-wrap: anywhere }
.choice + .choice { border-top: 1px solid var(--border) }
.choice:has(:checked) { background: color-mix(in srgb, var(--session) 10%, transparent) }

p { margin: 0 }
label { display: flex; align-items: center; gap: 0.6rem; margin: 0 }
ul { margin: 0; padding: 0 0 0 1.6rem; list-style: none; color: var(--muted-foreground); font-size: 0.875rem }
li { margin: 0 }

.gain { color: var(--harmless) }
.delay { color: var(--within-limit) }
.delay.over { color: var(--over-limit) }
