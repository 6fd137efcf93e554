section { --gap: 0.75rem; outline: none }
.all { --gap: 0.35rem; text-align: center }
