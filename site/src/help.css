.help { width: 34rem }
p, ul { margin: 0 }
ul { display: grid; gap: 0.3rem; padding: 0; list-style: none }
li { display: flex; align-items: baseline; gap: 0.6rem; margin: 0 }
i { flex: none; width: 1.2rem; height: 0.7rem; border-radius: 2px; background: var(--border) }
.harmless { background: var(--harmless-fill) }
.within { background: var(--within-limit-fill) }
.over { background: var(--over-limit-fill) }
footer { text-align: end }
.topics { display: grid; gap: 0.3rem }
.topics details { margin: 0; padding-block: 0 }
.topics details p { margin-block: 0.3rem }
h2 { outline: none }
