@import "stet/look";

@palette { color: #e9bc6a; gray: cool }

:root {
  --night: #0b1029;
  --panel: #131a3a;
  --line: #ffffff22;
  --brass: #e9bc6a;
  --slate: #7b84b8;
  --survived: #62d9ad;
  --died: #ff8577;
  --dawn: #ffb3c7;
  --radius: 6px;
  --font-size: 15px;
  --font-heading: Didot, "Bodoni 72", "Palatino Linotype", Palatino, "Liberation Serif", serif;
  background: var(--night);
}

body, main { background: var(--night) }

/* It is always night here, whatever the device prefers. */
main.dark {
  --background: var(--night);
  --card: var(--panel);
  --popover: var(--panel);
  --secondary: #252d57;
  --muted: #1b2348;
  --accent: #252d57;
  --border: #2c345e;
  --muted-foreground: #a9b0cf;
}

h1, h2, h3 { margin: 0; font-family: var(--font-heading); font-weight: normal }

/* The tower is on the left, and the porter's panel is centered beside it. */
.stage {
  position: relative;
  display: grid;
  grid-template:
    "tower . ." 1fr
    "tower masthead ." auto
    "tower board ." auto
    "tower desk ." auto
    "tower tariff ." auto
    "tower . ." 1fr / minmax(0, 44rem) minmax(0, 30rem) 1.5rem;
  justify-content: center;
  min-height: 100dvh;
  overflow: clip;
}

.masthead, .board, .desk, .tariff { position: relative }
.board, .desk, .tariff { padding: 1.1rem 1.4rem; border: 1px solid var(--line); background: #0e1431 }

.masthead { grid-area: masthead; display: grid; gap: 0.6rem; padding: 1rem 0 0.6rem }
/* The blur keeps stars from being read as punctuation. */
.masthead > p, .offer span { backdrop-filter: blur(4px) }
.masthead h1 { color: var(--brass); font-size: clamp(1.6rem, 3vw, 2.4rem); line-height: 1.1 }
.masthead p { margin: 0 }
.toolbar { display: flex; flex-wrap: wrap; margin-left: -0.6rem }
.offer { display: flex; flex-wrap: wrap; align-items: center; gap: 0 0.7rem; font-size: 0.875rem }
.offer button { border: 1px solid var(--brass); background: var(--night); color: var(--brass) }

.board { grid-area: board; border-top: 2px solid var(--brass); border-radius: 10px 10px 0 0 }
.desk { grid-area: desk; display: grid; gap: 0.8rem; border-block: 0 }

.narration { min-height: 3em; margin: 0 }
.narration strong { display: block }
.narration .one-try { color: var(--brass) }
.narration .survived { color: var(--survived) }
.narration .died { color: var(--died) }

.tariff {
  grid-area: tariff;
  display: grid;
  grid-template-columns: repeat(3, 1fr);
  gap: 1rem;
  margin: 0 0 1rem;
  border-radius: 0 0 10px 10px;
  color: var(--muted-foreground);
  font-size: 0.8rem;
  line-height: 1.3;
  list-style: none;
}

.tariff li { margin: 0 }
.tariff strong { display: block; color: var(--foreground); font-size: 1rem }

.confirm h2 { margin-bottom: 0.5rem; font-size: 1.4rem }

/* The two logs' short columns each take the width that their figures need, even on a phone. */
:is(.trip-log, .logbook) table { min-width: 0 !important; table-layout: auto }
:is(.trip-log, .logbook) :is(col, th) { width: auto !important }
:is(.trip-log, .logbook) :is(th, td) { padding-inline: 0.4rem }
:is(.trip-log, .logbook) :is(th, td):first-child { text-align: start }
.trip-log th { background: var(--night) }
.trip-log tr { --row-background: var(--night) }
.trip-log tr:has([aria-current]) { --row-background: var(--secondary) }
.logbook .link { font-size: inherit; white-space: nowrap }
.logbook th { background: var(--panel) }
.logbook tr { --row-background: var(--panel) }

/* On a phone the clock stands beside the tower, so that the whole game fits on one screen. */
@media (max-width: 760px) {
  .stage {
    grid-template:
      "masthead masthead" auto
      "tower board" auto
      "tower tariff" 1fr
      "desk desk" auto / minmax(0, 1fr) 9rem;
  }

  .stage:has(.offer) { --offer-height: 2.4rem }
  .masthead { gap: 0.3rem; padding: 0.7rem 0.8rem 0.3rem; font-size: 0.875rem }
  .toolbar button { gap: 0.3rem; padding-inline: 0.5rem }
  .board, .tariff { margin: 0 0.5rem 0 0; padding: 0.6rem }
  .board { margin-top: 0.5rem }
  .tariff { align-self: start; grid-template-columns: 1fr; gap: 0.35rem; border-top: 0; font-size: 0.72rem }
  .tariff strong { display: inline; font-size: inherit }
  .desk { gap: 0.3rem; padding: 0.6rem 0.8rem; border: 0; border-top: 1px solid var(--line) }
  .narration { font-size: 0.875rem }
  .logbook :is(th, td) { padding-inline: 0.2rem; font-size: 0.85rem }

  /* At the bottom, a toast would cover the controls. */
  .toasts { --toasts-inset: 1rem 1rem auto auto }
}

/* The drawings' colors carry meaning and need the night behind them, so the page keeps its own. */
@media (forced-colors: active) {
  :root { forced-color-adjust: none }

  /* Stet's look would give these the system's highlight. */
  [aria-current], [aria-pressed="true"] { background: var(--secondary); color: var(--foreground) }
}

@media (prefers-reduced-motion: reduce) {
  *, ::before, ::after { animation: none !important; transition: none !important }
}
