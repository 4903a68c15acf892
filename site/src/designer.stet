// The sliders for a hotel of the player's own, and that design's best strategy.
import ./daily
import ./hotel { Charge, Floor, Height, Hotel, Pace, Spares }
import ./plan { Plan }
import ./preview { preview_of }
import ./saving
import ./today
import ./tracer { Tracer }
import ./words

pub view Designer(first: Hotel, on.pick: Hotel) {
  var floors = first.floors, cards = first.cards
  var per_trip = first.per_trip, per_floor = first.per_floor, per_return = first.per_return
  live design: Hotel? = if hotel.trips_cost_time(@per_trip, @per_floor) {
    Hotel {
      floors: @floors,
      cards: @cards,
      per_floor: @per_floor,
      per_trip: @per_trip,
      per_return: @per_return,
    }
  } else {
    none
  }

  live plan = @design.map(design => Frozen.of(Plan(design)))
  var is_shown = false
  var traced: Floor = 0

  fn set_floors(count: Height) { (@floors, @traced) = (count, min(@traced, count)) }

  fn toggle_strategy() {
    today.read_clock()
    (@is_shown, @traced) = (not @is_shown, 0)
    if @is_shown { Window.scroll_to("designer") }
  }

  // The date decides which tree is held back, so the clock is read before a new one is drawn.
  <form
    class="designer"
    id="designer"
    on.input={today.read_clock()}
    on.submit={if @design is some(design) { on.pick(design) }}
  >
    <h3>"Or design your own"</h3>
    <Dial
      label="Floors"
      least={hotel.fewest_floors}
      most={hotel.most_floors}
      amount={@floors}
      on.set={set_floors(Height(value))}
    />
    <Dial
      label="Cards"
      least={1}
      most={hotel.most_cards}
      amount={@cards}
      on.set={@cards = Spares(value)}
    />
    <Dial
      label="Minutes a trip"
      most={hotel.most_charge}
      amount={@per_trip}
      on.set={@per_trip = Charge(value)}
    />
    <Dial
      label="Minutes a floor"
      most={hotel.slowest_pace}
      amount={@per_floor}
      on.set={@per_floor = Pace(value)}
    />
    <Dial
      label="Minutes at the desk"
      most={hotel.most_charge}
      amount={@per_return}
      on.set={@per_return = Charge(value)}
    />
    <footer>
      <p role="status">
        if @plan is some(plan) {
          "The target would be {words.minutes(plan.target())}."
        } else {
          "Every trip has to cost time. Charge at least a minute a trip, or a minute a floor."
        }
      </p>
      <div class="row">
        <button type="button" on.click={toggle_strategy()}>
          if @is_shown { "Hide the best strategy" } else { "Show the best strategy" }
        </button>
        <button class="primary" disabled={@design is none}>"Start this night"</button>
      </div>
    </footer>
  </form>
  if @is_shown {
    <div class="preview-room">
      if @plan is some(plan) { <BestStrategy plan={plan} traced={edit @traced}/> }
    </div>
  }
}

view BestStrategy(plan: Frozen<Plan>, edit traced: Floor) {
  live shown = preview_of(plan, saving.journal, today.day)

  <section class="preview" aria-label="The best strategy for this design">
    if @shown is some(shown) {
      <Tracer night={shown.night} best={shown.best} traced={edit @traced} is_played={false}/>
    } else if saving.journal.stake_in(plan.hotel, today.day) is some(:other_date(day)) {
      <p role="status">
        "This is the hotel of your shift for {daily.date_of(day)}, so its best strategy is held back "
        "until that shift is over."
      </p>
    } else {
      <p role="status">
        "This is tonight's hotel, so its best strategy is held back until your one try is over."
      </p>
    }
  </section>
}

view Dial(label: Str, least: Int = 0, most: Int, amount: Int, on.set: Int) {
  <div class="dial">
    <span aria-hidden="true">{label}</span>
    <strong aria-hidden="true">"{amount}"</strong>
    <input
      type="range"
      aria-label={label}
      min={least}
      max={most}
      value={amount}
      on.input={on.set(value)}
    />
  </div>
}
