.minutes { align-items: end }
.minutes label { width: 6rem }

/* A long list scrolls by itself, so that the buttons stay in sight. */
.impact { max-height: 50dvh; overflow-y: auto; overflow-wrap: anywhere }

ul { display: grid; gap: 0.4rem; margin: 0; padding: 0; list-style: none }
li { margin: 0 }

.gain { color: var(--harmless) }
.delay { color: var(--within-limit) }
