p, li { margin: 0 }

.legend, .steps { display: flex; flex-wrap: wrap; margin: 0; padding: 0; list-style: none }
.legend { gap: 0.2rem 1.3rem; font-size: 0.875rem }
.legend li { display: flex; align-items: center; gap: 0.4rem }
.legend li::before { content: ""; width: 1.3rem; height: 2px; background: var(--tone) }
.legend .yours::before { height: 9px; border-radius: 5px }
.survived { --tone: var(--survived) }
.died { --tone: var(--died) }
.yours { --tone: var(--brass) }

.tracer { display: flex; flex-wrap: wrap; align-items: center; gap: 0.7rem }
.tracer select { width: auto }

/* The steps keep to one line, or the tree would jump under the pointer when a limit is picked. */
.steps { flex: 1 1 20rem; flex-wrap: nowrap; gap: 0.3rem; height: 2.4rem; align-items: center; overflow: auto hidden; scrollbar-width: thin }
.steps li { padding: 0.15rem 0.55rem; border-radius: 1rem; font-weight: 600; white-space: nowrap }
.steps [class] { background: color-mix(in srgb, var(--tone) 16%, transparent); color: var(--tone) }

/* The total stays at the edge, and a long route scrolls beneath it. */
.steps li:last-child { position: sticky; right: 0; padding-inline: 1.3rem 0; border-radius: 0; background: linear-gradient(to right, transparent, var(--night) 0.3rem); container-type: scroll-state }

@container scroll-state(stuck: right) {
  .steps li::before { content: "…"; position: absolute; left: 0.2rem; color: var(--muted-foreground) }
}

@media (max-width: 480px) {
  .steps { gap: 0.2rem; font-size: 0.875rem }
  .steps [class] { padding-inline: 0.35rem }
}
