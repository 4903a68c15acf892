p { margin: 0 }
.standing { white-space: nowrap }
.result { display: flex; flex-wrap: wrap; align-items: center; justify-content: space-between; gap: 0 0.4rem }
.won { color: var(--brass) }
.streaks { color: var(--muted-foreground) }

.shift-result {
  display: flex;
  flex-wrap: wrap;
  align-items: center;
  justify-content: space-between;
  gap: 0.5rem;
  padding: 0.5rem 0.7rem;
  border: 1px solid var(--border);
  border-radius: var(--radius);
}
