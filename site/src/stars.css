.rating { color: var(--slate); font-size: 1.3em; line-height: 1; white-space: nowrap }
.earned { color: var(--brass) }
