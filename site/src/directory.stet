// The dialog in which the player picks a hotel, or designs one.
import icons { Icon }
import widgets/dialog
import ./catalog { Venue }
import ./daily { Day }
import ./designer { Designer }
import ./designs
import ./hotel { Hotel }
import ./records
import ./results { LastWeek, Streaks }
import ./saving
import ./stars { Stars }
import ./today

pub view Directory(current: Hotel, on.pick: Hotel, on.pick_day: Day, on.design: Hotel, on.close) {
  <dialog.Dialog class="directory" aria-label="Hotels" on.close={on.close()}>
    <header>
      <h2>"Where are you working tonight?"</h2>
      <button class="ghost icon" aria-label="Close" on.click={on.close()}>
        <Icon name={icons.x}/>
      </button>
    </header>
    <div class="venues">
      if today.day is some(day) {
        <Tonight day={day} current={current} on.pick={on.pick_day(day)}/>
      }
      for venue in Venue.all {
        <button
          class="plain venue"
          aria-label={venue.title}
          aria-current={if venue.hotel() == current { "true" }}
          on.click={on.pick(venue.hotel())}
        >
          <strong>{venue.title}</strong>
          <Stars count={records.stars_at(venue)}/>
          <span class="blurb">{catalog.blurb(venue)}</span>
          <Particulars hotel={venue.hotel()}/>
        </button>
      }
    </div>
    if today.day is some(day) {
      <header class="logbook-title"><h3>"Logbook"</h3><Streaks/></header>
      <LastWeek latest={day} on.pick={on.pick_day(value)}/>
    }
    <Designer first={designs.latest else current} on.pick={on.design(value)}/>
  </dialog.Dialog>
}

view Tonight(day: Day, current: Hotel, on.pick) {
  <button
    class="plain venue tonight"
    aria-label="Tonight's hotel"
    aria-current={if daily.hotel_on(day) == current { "true" }}
    on.click={on.pick()}
  >
    <strong>"Tonight's hotel"</strong>
    <span>"{daily.date_of(day)}"</span>
    <span class="blurb">
      match saving.journal.standing(day) {
        :untried => "The same for everyone, and you get one try."
        :under_way => "Your shift has begun."
        :over(_) => "You've had your try, so it's practice now. There's a new hotel at midnight."
        :spoiled => "It's only practice, since a night that you began here earlier was still open today."
      }
    </span>
    <Particulars hotel={daily.hotel_on(day)}/>
  </button>
}

view Particulars(hotel: Hotel) {
  <small>
    "{hotel.floors} floors · {hotel.cards} cards"
    <br/>
    "{hotel.per_trip} min a trip, {hotel.per_floor} a floor, "
    <span>"{hotel.per_return} at the desk"</span>
  </small>
}
