.sky, .daybreak, svg { position: absolute; inset: 0; width: 100%; height: 100% }
.sky { overflow: hidden; background: linear-gradient(#070a1e, #172152 70%, #2d3172) }

.daybreak {
  background: linear-gradient(#1d2a63, #5a4a8c 45%, #d97f8c 75%, #ffc98a);
  opacity: calc(var(--progress) * var(--progress));
}

.daybreak, .stars, .moon, .sun { transition: opacity 1.5s, translate 1.5s }
.stars { fill: #dfe6ff; opacity: calc(0.85 - var(--progress) * 0.75) }

.moon {
  fill: #f6ecd0;
  opacity: calc(4 - var(--progress) * 4);
  translate: calc(var(--progress) * -30px) calc(var(--progress) * 240px);
}

.sun {
  fill: #ffe6a8;
  opacity: calc(var(--progress) * 4 - 3);
  translate: 0 calc(var(--progress) * -215px);
}

.block { fill: #0b1029 }
.block.far { fill: #11173a }
.lamp { fill: var(--brass); opacity: 0.45 }

@media (max-width: 760px) {
  .sky { grid-area: 2 / 1 / 4 / 3 }
}
