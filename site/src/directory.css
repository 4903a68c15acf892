.directory { width: min(46rem, 100vw - 1.5rem); max-width: none }
header { display: flex; flex-wrap: nowrap; align-items: center; justify-content: space-between; gap: 1rem }
h2 { color: var(--brass); font-size: 1.6rem }
h3 { font-size: 1.25rem }

.venues {
  display: grid;
  grid-template-columns: repeat(auto-fill, minmax(12.5rem, 1fr));
  gap: 0.7rem;
  margin-top: 1rem;
}

.venue {
  display: grid;
  grid-template-columns: 1fr auto;
  align-content: space-between;
  gap: 0.25rem;
  padding: 0.8rem;
  border: 1px solid var(--border);
  border-radius: 8px;
  background: var(--night);
  text-align: start;
  white-space: normal;
}

.tonight { grid-column: 1 / -1 }
.tonight strong { color: var(--brass) }
.venue:hover { background: var(--secondary) }
.venue[aria-current] { border-color: var(--brass) }
.venue strong { font: 1.2rem var(--font-heading) }
.blurb, .venue small { grid-column: 1 / -1 }
.blurb { font-size: 0.9rem }
.venue small { color: var(--muted-foreground) }
.venue small span { white-space: nowrap }

.logbook-title { margin: 1rem 0 0 }
