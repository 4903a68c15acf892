.status-board {
  display: grid;
  grid-template-columns: 1fr auto;
  align-items: center;
  gap: 0.6rem;
}

.when { display: flex; flex-wrap: wrap; align-items: baseline; gap: 0 0.8rem }
.venue-name { margin: 0; color: var(--muted-foreground) }
.days { margin: 0; color: var(--dawn) }

.clock {
  margin: 0;
  font: 2.5rem/1 var(--font-heading);
  font-variant-numeric: lining-nums tabular-nums;
}

.cards { display: flex; gap: 0.45rem }
.key-card { width: 2rem; transition: rotate 0.5s, translate 0.5s }
.key-card text { font: bold 15px var(--font-heading); text-anchor: middle }
.plastic { fill: var(--brass); transition: fill 0.5s }
.print { fill: var(--night) }
.key-card.dead { rotate: 12deg; translate: 0 3px }
.key-card.dead .plastic { fill: #454a68 }
.crack { fill: none; stroke: var(--died); stroke-width: 2 }

.timeline {
  position: relative;
  grid-column: 1 / -1;
  display: flex;
  height: 1.3rem;
  overflow: hidden;
  border-radius: 4px;
  background: #ffffff14;
}

.piece {
  flex: none;
  overflow: hidden;
  box-shadow: inset -2px 0 var(--night);
  color: var(--night);
  font: bold 0.75rem/1.3rem var(--font-sans);
  font-variant-numeric: tabular-nums;
  text-align: center;
  transform-origin: left;
  animation: grow 0.5s ease-out;
}

.piece.survived { background: var(--survived) }
.piece.died { background: var(--died) }

/* A number is drawn over the target's line, and only where it has 4px to spare on each side. */
.room { position: relative; z-index: 1; display: block; container-type: inline-size }
@container (width < calc(1ch + 8px)) { .digits { display: none } }
@container (width < calc(2ch + 8px)) { .digits.two { display: none } }

@keyframes grow { from { scale: 0 1 } }

.overtime {
  position: absolute;
  inset: 0;
  border-left: 2px solid var(--brass);
  background: linear-gradient(90deg, transparent, color-mix(in srgb, var(--dawn) 70%, transparent));
}

dl { grid-column: 1 / -1; display: flex; gap: 1rem; margin: 0; font-size: 0.875rem }
dl div { display: flex; gap: 0.35rem; white-space: nowrap }
dl div:first-child { margin-right: auto }
dt { color: var(--muted-foreground); font-size: inherit; font-weight: normal }
dd { margin: 0; font-weight: 600 }
.target dd { color: var(--brass) }
.dawn dd { color: var(--dawn) }

@media (max-width: 760px) {
  .status-board { grid-template-columns: minmax(0, 1fr); gap: 0.5rem }
  .clock { font-size: 1.6rem }
  .venue-name, .days { font-size: 0.8rem }
  .cards { gap: 0.3rem }
  .key-card { width: 1.5rem }
  .timeline { height: 0.7rem }
  .digits { display: none }
  dl { display: grid; grid-template-columns: 1fr; gap: 0; font-size: 0.8rem }
  dl div, dl div:first-child { justify-content: space-between; margin: 0 }
}

@media (forced-colors: active) {
  .timeline { outline: 1px solid var(--muted-foreground) }
  .key-card.dead .plastic { fill: var(--slate) }
}
