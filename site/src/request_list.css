section { --gap: 0.75rem; outline: none }

/* The look's gray buttons would be lost against the paper. */
button { border: 1px solid var(--border); background: var(--card) }
button:hover:enabled { border-color: var(--muted-foreground) }

.all { display: grid; grid-template-columns: 1fr auto; align-items: center; gap: 0.25rem 0.75rem; line-height: 1.3 }
.all .delay { grid-column: 1 / -1; font-weight: 600 }

.empty { border: 1px dashed var(--muted-foreground); border-radius: var(--radius) }
