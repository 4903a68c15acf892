.tower {
  position: sticky;
  bottom: 0;
  grid-area: tower;
  align-self: end;
  width: 100%;
  height: min(100dvh - 0.5rem, 66rem);
  user-select: none;
  touch-action: manipulation;
}

.wall { fill: #1a2048; stroke: #b8935288 }
.fluting { stroke: #b8935233 }
.shaft { fill: #090d24; stroke: #b8935266 }
.glow { fill: #f3cf8b }
.furniture { fill: #3a2531 }
.desk-sign { fill: var(--brass); font: 9px var(--font-heading); letter-spacing: 2px; text-anchor: middle }

.neon {
  fill: #ffd9e4;
  filter: drop-shadow(0 0 5px #ff5c8d);
  font: 26px var(--font-heading);
  letter-spacing: 6px;
  text-anchor: middle;
}

.beacon { fill: var(--died) }

.band { fill: transparent; stroke: transparent; stroke-width: 1.5; rx: 4px }
.story text { fill: #e4e7f7; font-size: 13px; text-anchor: middle; dominant-baseline: central }
.window { fill: #f3cf8b; transition: fill 0.7s }
.window.curtained { opacity: 0.7 }
.safe .window { fill: #3fa98b }
.safe text { fill: var(--survived) }
.deadly .window { fill: #4d2742 }
.deadly text { fill: #b98593 }
.open { cursor: pointer }
.open:hover .band { fill: #ffffff1f }
.story.chosen .band { fill: #e9bc6a33; stroke: var(--brass) }
.chosen text { fill: white; font-weight: bold }

.tag, .elevator { pointer-events: none }
.tag, .plaque { animation: appear 0.4s }
.tag.survived path { fill: var(--survived) }
.tag.died path { fill: var(--died) }
.tag text { fill: var(--night); font-size: 12px; font-weight: bold; dominant-baseline: central }

@keyframes appear { from { opacity: 0 } }

.pointer { cursor: pointer; transition: translate 0.12s }
.flag path { fill: var(--brass) }
.pointer:hover path { fill: #ffd990 }

.flag text {
  fill: var(--night);
  font-size: 15px;
  font-weight: bold;
  text-anchor: middle;
  dominant-baseline: central;
}

.cable { stroke: #b8935266 }
.cab { transition: translate 0.85s ease-in-out }
.cab rect { fill: #fff3d6; stroke: var(--brass); stroke-width: 2; filter: drop-shadow(0 0 6px #ffd990) }
.uniform { fill: #b3283c }
.face { fill: #b9794f }

@media (max-width: 760px) {
  .tower { position: relative; height: auto; max-height: max(21rem, 100dvh - 22.5rem - var(--offer-height, 0rem)) }
  .story text { font-size: 22px }
  .story.odd:not(.chosen) text { opacity: 0 }
}
