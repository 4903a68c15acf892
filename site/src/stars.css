.rating { color: #7b84b8; font-size: 1.3em; line-height: 1; white-space: nowrap }
.earned { color: var(--brass) }
