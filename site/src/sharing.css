.by-hand { display: grid; gap: 0.8rem }
.by-hand > * { margin: 0 }
