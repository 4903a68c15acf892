.rating { color: #4c5378; font-size: 1.3em; line-height: 1; white-space: nowrap }
.earned { color: var(--brass) }
