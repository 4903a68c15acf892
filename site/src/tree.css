/* The padding is for the zoom buttons, which don't shrink with the drawing. */
.tree { display: block; width: 100%; padding-bottom: 2.75rem; font-size: 12px; user-select: none }
path { fill: none; stroke-linejoin: round }
.tree > path, .fork, .stop, .axis { pointer-events: none }

.axis path { stroke: #ffffff14 }
.axis text { fill: var(--muted-foreground); text-anchor: middle }
.target path { stroke: var(--brass); stroke-dasharray: 4 4 }
.target text { fill: var(--brass); text-anchor: end }
.dawn path { stroke: var(--dawn); stroke-dasharray: 4 4 }
.dawn text { fill: var(--dawn); text-anchor: start }

.branch { stroke: var(--muted-foreground); stroke-width: 1.5 }
.branch.survived { stroke: var(--survived) }
.branch.died { stroke: var(--died) }
.trace { stroke: white; stroke-width: 2.5 }

.fork text, .stop text, .leaf text { dominant-baseline: central }
.fork text, .stop text { font-weight: bold; text-anchor: middle }
.fork rect { fill: #2b3468; stroke: var(--slate) }
.fork text { fill: white }
.fork.traced rect { fill: white; stroke: white }
.fork.traced text, .stop text { fill: var(--night) }

.your-line { stroke: var(--brass); stroke-width: 9; stroke-linecap: round; opacity: 0.42 }
.stop rect { fill: var(--brass); stroke: var(--night) }

.leaf { cursor: pointer }
.lane { fill: transparent }
.leader { stroke: #ffffff26; stroke-dasharray: 1 4 }
.leaf circle { fill: #dfe3f7 }
.leaf text { fill: var(--muted-foreground) }
.leaf .limit { fill: #dfe3f7 }
.total { text-anchor: end }
.leaf.traced .lane { fill: #ffffff14 }
.leaf.traced text { fill: white }

@media (hover: hover) {
  .leaf:hover .lane { stroke: var(--line) }
}
