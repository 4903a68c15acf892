stet 56 sha384:658c0ceddce032c2ec93ad0d6c2df790ca35b82e3f3ce2910de0543e517042ed50e513aa28f6096ac7d51be6bb79e9c1

// The sites that the page may load from or send to. It checks each address against this as it runs (stet doc NEEDS, Pages).
limits site
  may connect to self

  // A hint has to make the night practice, so the best floors reach the page only by that way,
  // through the review, or through a design's preview, which is held back while a shift is at stake.
  only site/src/moves may use site/src/strategy.hint
  only site/src/hints may use site/src/moves.Moves.with_hint
  only site/src/night, site/src/strategy, site/src/hindsight may use site/src/choices.stet
  only site/src/moves, site/src/paths, site/src/hindsight may use site/src/strategy.stet
  only site/src/review, site/src/preview may use site/src/paths.best_paths
  only site/src/review may use site/src/hindsight.lessons

  // The views only read the journal.
  only site/src/session may use site/src/saving.save
  only site/src/hints may use site/src/saving.exchange
  only site/src/hints may use site/src/saving.put_back

ui site/
