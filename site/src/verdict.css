.verdict { display: grid; gap: 0.7rem; outline: none; animation: rise 0.5s }
header { display: flex; align-items: baseline; justify-content: space-between; gap: 1rem }
h2 { font-size: 1.7rem }
p { margin: 0 }
.row > * { flex: 1; min-height: 2.7rem }
.row > .primary { flex-basis: 100% }

@keyframes rise { from { opacity: 0; translate: 0 0.5rem } }
