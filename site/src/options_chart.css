.options { display: block; width: 100%; max-width: 36rem; font-size: 12px }

path { stroke: currentColor; stroke-dasharray: 4 4 }
text { fill: currentColor }
.target { color: var(--brass) }
.dawn { color: var(--dawn) }

.best { color: white }
.you { color: var(--brass) }
.best rect, .you rect { fill: currentColor; opacity: 0.2 }
.best text, .you text { font-weight: bold; text-anchor: middle }

circle { opacity: 0.3 }
circle.picked { opacity: 1 }
.survived { fill: var(--survived) }
.died, .stranded { fill: var(--died) }
.option text { text-anchor: middle }
.floor { fill: var(--muted-foreground); font-size: 11px }
