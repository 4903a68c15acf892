// How the night ended.
import ./catalog
import ./daily { Day }
import ./hotel { Hotel }
import ./night { Ending, Night }
import ./rating
import ./results { ShiftResult }
import ./saving
import ./session
import ./stars { Stars }
import ./words

pub view Verdict(night: Night, ending: Ending) {
  earned = rating.earned(night, session.is_practice)

  <section class="verdict" id="verdict" tabindex="-1" autofocus aria-label="How the night ended">
    <header>
      <h2>{headline(night, ending)}</h2>
      if earned > 0 { <Stars count={earned}/> }
    </header>
    <p>{explanation(night, ending)}</p>
    if ending is :found(_) and session.is_practice {
      <small class="muted">
        if session.day is none {
          "This was practice. Do it without hints or going back to earn the stars."
        } else {
          "This was practice. A dated hotel gives stars only for its one shift, played without hints."
        }
      </small>
    }
    if saving.journal.shift is some(day) { <ShiftResult day={day}/> }
    <div class="row">
      <button class="primary" on.click={show_review()}>"Compare with the best strategy"</button>
      <button on.click={begin(night.plan.hotel, session.day)}>"Try again"</button>
      if ending is :found(_) and catalog.venue_after(night.plan.hotel) is some(next) {
        <button on.click={begin(next.hotel(), none)}>"Next: {next.title}"</button>
      }
    </div>
  </section>
}

action begin(hotel: Hotel, day: Day?) {
  skip if running

  if await session.start(hotel, day) { Window.focus("test") }
}

fn show_review() {
  Window.scroll_to("review")
  Window.focus("review")
}

fn headline(night: Night, ending: Ending) -> Str {
  match ending {
    :found(_) if night.spent == night.plan.target() => "A perfect night"
    :found(_) => "Solved before dawn"
    :wrong(_, _) => "The hotel disagrees"
    :stranded => "Out of cards"
    :too_late => "Dawn got there first"
  }
}

fn explanation(night: Night, ending: Ending) -> Text {
  over = night.spent - night.plan.target()
  left = words.limits(night.position)
  match ending {
    :found(limit) if over == 0 =>
      "The limit is {words.floor_name(limit)}. Nobody could be sure of it in less time."
    :found(limit) =>
      "The limit is {words.floor_name(limit)}. You took {words.minutes(over)} more than the target."
    :wrong(named, limit) =>
      "You named {words.floor_name(named)}, but your tests allowed anything from {left}. "
        + "So the hotel says it's {words.floor_name(limit)}."
    :stranded => "Your last card is dead, and the limit could still be anything from {left}."
    :too_late if night.position.is_solved() =>
      "You tracked the limit down to {words.floor_name(night.position.lowest)}, but too late."
    :too_late => "The guests are waking up, and the limit could still be anything from {left}."
  }
}
