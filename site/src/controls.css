.controls { display: grid; gap: 0.8rem }

.picker { display: flex; align-items: center; gap: 0.7rem }
.picker input { flex: 1; min-width: 0 }

.prospects { display: grid; grid-template-columns: 1fr 1fr; gap: 0.6rem; min-height: 3.7rem }

.prospect {
  display: grid;
  grid-template-columns: 1fr auto;
  align-content: center;
  margin: 0;
  padding: 0.4rem 0.7rem;
  border-radius: var(--radius);
  background: color-mix(in srgb, var(--tone) 11%, transparent);
  font-size: 0.9rem;
}

.prospect.survived { --tone: var(--survived) }
.prospect.died { --tone: var(--died) }
.prospect span { color: var(--tone) }
.prospect small { grid-column: 1 / -1; color: var(--muted-foreground) }
.prospect .peril { color: var(--died); font-weight: 600 }
.known { grid-column: 1 / -1; margin: auto; color: var(--muted-foreground); font-size: 0.9rem }

.moves { display: flex; gap: 0.6rem }
.moves button { min-height: 2.9rem; white-space: nowrap }
.moves .primary { flex: 1; font-size: 1.1rem }

@media (max-width: 760px) {
  .controls { gap: 0.45rem }
  .prospects { min-height: 2.9rem }
  .prospect small { font-size: 0.8rem }
  .prospect { padding: 0.25rem 0.5rem; font-size: 0.8rem }
}
