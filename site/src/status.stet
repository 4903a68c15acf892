// The clock, and the cards that are left.
import ./catalog
import ./daily { Day }
import ./night { Night, card_in_hand }
import ./words

pub view Status(night: Night, day: Day?, is_practice: Bool) {
  minutes_to_dawn = night.dawn() - night.spent

  <section class="status-board" aria-label="The night so far">
    <div class="when">
      <p class="clock">{words.clock_time(minutes_to_dawn)}</p>
      if minutes_to_dawn >= words.minutes_a_day { <p class="days">"A day or more to go"</p> }
      <p class="venue-name">
        if day is some(dated) {
          "{daily.date_of(dated)}"
        } else {
          {catalog.title_of(night.plan.hotel)}
        }
        if is_practice { " · practice" } else if day is not none { " · shift" }
      </p>
    </div>
    <Cards night={night}/>
    <Timeline night={night}/>
    <dl>
      <div><dt>"Spent"</dt><dd>"{night.spent} min"</dd></div>
      <div class="target"><dt>"Target"</dt><dd>"{night.plan.target()} min"</dd></div>
      <div class="dawn"><dt>"Dawn"</dt><dd>"{night.dawn()} min"</dd></div>
    </dl>
  </section>
}

// These minutes as a percentage of the time from the night's start until dawn.
fn share_of(night: Night, minutes: Int) -> F64 {
  (100.0 * F64(minutes) / F64(night.dawn())).round_to(1)
}

// The percentage of a trip's piece that comes before dawn, since it may run past the bar's end.
fn room_in(night: Night, index: Size) -> F64 {
  width = share_of(night, night.trips[index].minutes)
  to_dawn = 100.0 - night.trips[..index].sum(earlier => share_of(night, earlier.minutes))
  if width > to_dawn { (100.0 * max(0.0, to_dawn) / width).round_to(1) } else { 100.0 }
}

// The whole night as a bar that ends at dawn, with a piece for each trip.
view Timeline(night: Night) {
  <div class="timeline" aria-hidden="true">
    for i, trip in night.trips key i {
      <span class="piece {trip.outcome.name}" style.width="{share_of(night, trip.minutes)}%">
        <span class="room" style.width="{room_in(night, i)}%">
          <span class="digits" class.two={trip.floor >= 10}>"{trip.floor}"</span>
        </span>
      </span>
    }
    <span class="overtime" style.left="{share_of(night, night.plan.target())}%"></span>
  </div>
}

view Cards(night: Night) {
  <div class="cards" role="img" aria-label="{night.position.cards.with_noun("card", "cards")} left">
    for card in 1..=night.plan.hotel.cards {
      is_dead = card < card_in_hand(night.plan.hotel, night.position)
      <svg class="key-card" class.dead={is_dead} viewBox="0 0 30 44">
        <rect class="plastic" x="1" y="1" width="28" height="42" rx="4"/>
        <path class="print" d="M15 6l4 6h-8zM1 35h28v4H1z"/>
        <text class="print" x="15" y="29">"{card}"</text>
        if is_dead { <path class="crack" d="M22 1l-8 13 7 6-10 10 3 13"/> }
      </svg>
    }
  </div>
}
