.review {
  display: grid;
  grid-template-columns: minmax(0, 8fr) minmax(0, 5fr);
  align-items: start;
  gap: 3rem;
  max-width: 84rem;
  margin: auto;
  padding: 2rem 1.5rem 4rem;
  outline: none;
}

article { display: grid; grid-template-columns: minmax(0, 1fr); gap: 0.6rem }
h2 { color: var(--brass); font-size: 1.8rem }
p { margin: 0 }

.lesson { display: grid; gap: 0.6rem; margin-top: 0.6rem; padding: 1.1rem; border-radius: 10px; background: var(--panel) }
h3 { font-size: 1.35rem }
.caption { color: var(--muted-foreground); font-size: 0.85rem }
.caption .survived { color: var(--survived) }
.caption .died { color: var(--died) }

@media (max-width: 1000px) {
  .review { grid-template-columns: minmax(0, 1fr); padding-inline: 0.8rem }
}
