section { --gap: 0.75rem; outline: none }

/* The look's gray buttons would be lost against the paper. */
button { border: 1px solid var(--border); background: var(--card) }
button:hover:enabled { border-color: var(--muted-foreground) }

.all { display: flex; align-items: center; justify-content: space-between; gap: 0.75rem; line-height: 1.3 }
.all button { flex: none }

.empty { border: 1px dashed var(--muted-foreground); border-radius: var(--radius) }
