.help { display: grid; gap: 0.8rem; width: min(36rem, 100vw - 1.5rem); max-width: none }
.help > * { margin: 0 }
.help > p { color: var(--foreground) }
h2 { color: var(--brass); font-size: 1.6rem; outline: none }
