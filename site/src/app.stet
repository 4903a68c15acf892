import icons { Icon }
import widgets/dialog
import widgets/toasts
import widgets/tooltips
import ./controls { Controls }
import ./daily { Day }
import ./designs
import ./directory { Directory }
import ./help { Help }
import ./hints
import ./hotel { Hotel }
import ./keys
import ./questions
import ./records
import ./review { Review }
import ./saving
import ./session
import ./sharing { BrowserCopier, Copier }
import ./sky { Sky }
import ./sound
import ./status { Status }
import ./strategy
import ./today
import ./tower { Tower }
import ./verdict { Verdict }
import ./words

with Copier = BrowserCopier {}

// Only these may save anything, so no handler can get round the rules on practice and stars.
claim never uses Storage.set except [
  saving.exchange,
  hints.hold_back,
  records.note,
  designs.remember,
  sound.toggle,
]

// A hint is shown only once the night has been saved as practice, and a reload wouldn't undo that.
claim before hints.advise(_) {
  (any saving.exchange(next) returned some(_) { next.is_practice })
    and hints.would_count_after_reload returned false
}

// Otherwise it's held back, which brings back the very journal that its save replaced.
claim before hints.hold_back(journal) {
  (any saving.exchange(_) returned some(replaced) { replaced == journal })
    and hints.would_count_after_reload returned true
}

// Nothing else undoes a save.
claim never uses hints.hold_back except [hints.take_hint]

// No other code works out a hint, so take_hint's claim covers them all.
claim never uses strategy.hint except [hints.take_hint]

// The stars are told truly whether the night that was saved is practice.
claim before records.note(_, is_practice) {
  any saving.exchange(next) returned some(_) { next.is_practice == is_practice }
}

// A night counts as given up only once the player has been asked, and has agreed.
claim before saving.exchange(_, given_up) {
  given_up is none or (questions.confirm_giving_up returned true and dialog.confirm returned true)
}

type Sheet = hotels | rules

view Page() {
  var sheet: Sheet? = none

  // The directory stays open if the player declines, so a design isn't lost.
  action check_in(hotel: Hotel, day: Day? = none, is_design: Bool = false) {
    skip if running

    is_being_played = session.night.is_under_way() and hotel == session.hotel
    if not is_being_played {
      if not await session.start(hotel, day) { return }
      if is_design { designs.remember(hotel) }
    }

    @sheet = none
  }

  fn pick_day(day: Day) { check_in(daily.hotel_on(day), day: day) }

  task open_link {
    if sharing.take_link() is some(day) { pick_day(day) }
  }

  <main class="dark" on.keydown={keys.press(event)}>
    <div class="stage" id="stage">
      <Sky progress={min(1.0, F64(session.night.spent) / F64(session.night.dawn()))}/>
      <Masthead on.open={@sheet = value} on.pick_day={pick_day(value)}/>
      <div class="board">
        <Status night={session.night} day={session.day} is_practice={session.is_practice}/>
      </div>
      <Tower/>
      <div class="desk">
        if session.night.ending() is some(ending) {
          <Verdict night={session.night} ending={ending}/>
        } else {
          <Narration/>
          <Controls/>
        }
      </div>
      <Tariff/>
    </div>
    if session.is_over {
      <Review night={session.night} key={(session.hotel, session.night.trips)}/>
    }
    if @sheet == :rules { <Help hotel={session.hotel} on.close={@sheet = none}/> }
    if @sheet == :hotels {
      <Directory
        current={session.hotel}
        on.pick={check_in(value)}
        on.pick_day={pick_day(value)}
        on.design={check_in(value, is_design: true)}
        on.close={@sheet = none}
      />
    }
    <sharing.CopyByHand/>
    <dialog.ConfirmDialog/>
    <toasts.ToastList/>
    <tooltips.Tooltips/>
  </main>
}

view Masthead(on.open: Sheet, on.pick_day: Day) {
  <header class="masthead">
    <h1>"The Thirtieth Floor Problem"</h1>
    <p>
      "In this hotel, key cards die above a certain floor. You're the night porter, with "
      "{session.hotel.cards.with_noun("spare", "spares")}. "
      <strong>"Find the highest floor where they survive, before dawn."</strong>
    </p>
    <div class="toolbar">
      <button class="ghost small" on.click={on.open(:rules)}>
        <Icon name={icons.book_open}/>"Rules"
      </button>
      <button class="ghost small" on.click={on.open(:hotels)}>
        <Icon name={icons.building_2}/>"Hotels"
      </button>
      <button class="ghost small" on.click={_ = await session.start(session.hotel, session.day)}>
        <Icon name={icons.rotate_ccw}/>"Start over"
      </button>
      <button class="ghost small" aria-pressed={sound.is_on} on.click={sound.toggle()}>
        <Icon name={if sound.is_on { icons.volume_2 } else { icons.volume_x }}/>"Sound"
      </button>
    </div>
    if today.day is some(day) and saving.journal.has_try(day) {
      <div class="offer">
        <button class="small" on.click={on.pick_day(day)}>
          <Icon name={icons.moon_star}/>"Play tonight's hotel"
        </button>
        <span>"{daily.date_of(day)} · one try"</span>
      </div>
    }
  </header>
}

view Narration() {
  <p class="narration" role="status">
    if hints.latest is some(:held_back) {
      "No hint was given, because this device can't save."
      if not session.is_practice { " Your night still counts." }
    } else if hints.latest is some(:given(floor)) {
      {words.advice(session.night, floor)}
    } else {
      if session.night.trips.last() is some(trip) {
        <strong class={trip.outcome.name}>"{words.trip_report(trip)} "</strong>
      } else if saving.journal.is_before_shift(today.day) {
        <strong class="one-try">"You get one try. Your first move begins it. "</strong>
      } else {
        <strong>"Pick a floor to test. "</strong>
      }
      {words.knowledge(session.position)}
    }
  </p>
}

view Tariff() {
  <ul class="tariff" aria-label="What things cost">
    <li><strong>"{session.hotel.per_trip} min "</strong>"for each trip to try a card"</li>
    <li><strong>"{session.hotel.per_floor} min "</strong>"for each floor, up or down"</li>
    <li><strong>"{session.hotel.per_return} min "</strong>"at the desk, for a dead card"</li>
  </ul>
}
