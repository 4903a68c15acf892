// The dialog in which the player picks a hotel, or designs one.
import icons { Icon }
import widgets/dialog
import ./catalog { Venue }
import ./daily { Day }
import ./designs
import ./hotel { Charge, Floor, Height, Hotel, Pace, Spares }
import ./plan { Plan }
import ./preview { preview_of }
import ./records
import ./results { LastWeek, Streaks }
import ./saving
import ./session
import ./stars { Stars }
import ./today
import ./tracer { Tracer }
import ./words

pub view Directory(current: Hotel, on.pick: Hotel, on.pick_day: Day, on.design: Hotel, on.close) {
  <dialog.Dialog class="directory" aria-label="Hotels" on.close={on.close()}>
    <header>
      <h2>"Where are you working tonight?"</h2>
      <button class="ghost icon" aria-label="Close" on.click={on.close()}>
        <Icon name={icons.x}/>
      </button>
    </header>
    <div class="venues">
      if today.day is some(day) {
        <Tonight day={day} current={current} on.pick={on.pick_day(day)}/>
      }
      for venue in Venue.all {
        <button
          class="plain venue"
          aria-label={venue.title}
          aria-current={if venue.hotel() == current { "true" }}
          on.click={on.pick(venue.hotel())}
        >
          <strong>{venue.title}</strong>
          <Stars count={records.stars_at(venue)}/>
          <span class="blurb">{catalog.blurb(venue)}</span>
          <Particulars hotel={venue.hotel()}/>
        </button>
      }
    </div>
    if today.day is some(day) {
      <header class="logbook-title"><h3>"Logbook"</h3><Streaks/></header>
      <LastWeek latest={day} on.pick={on.pick_day(value)}/>
    }
    <Designer first={designs.latest else current} on.pick={on.design(value)}/>
  </dialog.Dialog>
}

view Tonight(day: Day, current: Hotel, on.pick) {
  <button
    class="plain venue tonight"
    aria-label="Tonight's hotel"
    aria-current={if daily.hotel_on(day) == current { "true" }}
    on.click={on.pick()}
  >
    <strong>"Tonight's hotel"</strong>
    <span>"{daily.date_of(day)}"</span>
    <span class="blurb">
      match saving.journal.standing(day) {
        :untried => "The same for everyone, and you get one try."
        :under_way => "Your shift has begun."
        :over(_) => "You've had your try, so it's practice now. There's a new hotel at midnight."
        :spoiled => "It's only practice, since a night that you began here earlier was still open today."
      }
    </span>
    <Particulars hotel={daily.hotel_on(day)}/>
  </button>
}

view Particulars(hotel: Hotel) {
  <small>
    "{hotel.floors} floors · {hotel.cards} cards"
    <br/>
    "{hotel.per_trip} min a trip, {hotel.per_floor} a floor, "
    <span>"{hotel.per_return} at the desk"</span>
  </small>
}

view Designer(first: Hotel, on.pick: Hotel) {
  var floors = first.floors, cards = first.cards
  var per_trip = first.per_trip, per_floor = first.per_floor, per_return = first.per_return
  live design: Hotel? = if hotel.trips_cost_time(@per_trip, @per_floor) {
    Hotel {
      floors: @floors,
      cards: @cards,
      per_floor: @per_floor,
      per_trip: @per_trip,
      per_return: @per_return,
    }
  } else {
    none
  }

  live plan = @design.map(design => Frozen.of(Plan(design)))
  var is_shown = false
  var traced: Floor = 0

  fn set_floors(count: Height) { (@floors, @traced) = (count, min(@traced, count)) }

  fn toggle_strategy() {
    today.read_clock()
    (@is_shown, @traced) = (not @is_shown, 0)
    if @is_shown { Window.scroll_to("designer") }
  }

  // The date decides which tree is held back, so the clock is read before a new one is drawn.
  <form
    class="designer"
    id="designer"
    on.input={today.read_clock()}
    on.submit={if @design is some(design) { on.pick(design) }}
  >
    <h3>"Or design your own"</h3>
    <Dial
      label="Floors"
      least={hotel.fewest_floors}
      most={hotel.most_floors}
      amount={@floors}
      on.set={set_floors(Height(value))}
    />
    <Dial
      label="Cards"
      least={1}
      most={hotel.most_cards}
      amount={@cards}
      on.set={@cards = Spares(value)}
    />
    <Dial
      label="Minutes a trip"
      most={hotel.most_charge}
      amount={@per_trip}
      on.set={@per_trip = Charge(value)}
    />
    <Dial
      label="Minutes a floor"
      most={hotel.slowest_pace}
      amount={@per_floor}
      on.set={@per_floor = Pace(value)}
    />
    <Dial
      label="Minutes at the desk"
      most={hotel.most_charge}
      amount={@per_return}
      on.set={@per_return = Charge(value)}
    />
    <footer>
      <p role="status">
        if @plan is some(plan) {
          "The target would be {words.minutes(plan.target())}."
        } else {
          "Every trip has to cost time. Charge at least a minute a trip, or a minute a floor."
        }
      </p>
      <div class="row">
        <button type="button" on.click={toggle_strategy()}>
          if @is_shown { "Hide the best strategy" } else { "Show the best strategy" }
        </button>
        <button class="primary" disabled={@design is none}>"Start this night"</button>
      </div>
    </footer>
  </form>
  if @is_shown {
    <div class="preview-room">
      if @plan is some(plan) { <BestStrategy plan={plan} traced={edit @traced}/> }
    </div>
  }
}

view BestStrategy(plan: Frozen<Plan>, edit traced: Floor) {
  live shown = preview_of(plan, saving.journal, today.day)

  <section class="preview" aria-label="The best strategy for this design">
    if @shown is some(shown) {
      <Tracer night={shown.night} best={shown.best} traced={edit @traced} is_played={false}/>
    } else if saving.journal.stake_in(plan.hotel, today.day) is some(:other_date(day)) {
      <p role="status">
        "This is the hotel of your shift for {daily.date_of(day)}, so its best strategy is held back "
        "until that shift is over."
      </p>
    } else {
      <p role="status">
        "This is tonight's hotel, so its best strategy is held back until your one try is over."
      </p>
    }
  </section>
}

view Dial(label: Str, least: Int = 0, most: Int, amount: Int, on.set: Int) {
  <div class="dial">
    <span aria-hidden="true">{label}</span>
    <strong aria-hidden="true">"{amount}"</strong>
    <input
      type="range"
      aria-label={label}
      min={least}
      max={most}
      value={amount}
      on.input={on.set(value)}
    />
  </div>
}
