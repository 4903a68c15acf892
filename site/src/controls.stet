// Where the player picks a floor, sees what it could cost, and rides there.
import icons { Icon }
import ./hints
import ./night { Trip }
import ./session
import ./words

pub view Controls() {
  <section class="controls" aria-label="Your next move">
    if session.position.is_solved() {
      <div class="moves">
        <button class="primary" autofocus on.click={session.name_limit()}>
          "Name {words.floor_name(session.chosen)} as the limit"
        </button>
      </div>
    } else {
      <FloorPicker/>
      <Prospects/>
      <Moves/>
    }
  </section>
}

view Moves() {
  <div class="moves">
    <button
      class="primary"
      id="test"
      disabled={not session.night.can_test(session.chosen)}
      aria-busy={session.is_riding}
      on.click={session.ride()}
    >
      "Test {words.floor_name(session.chosen)}"
    </button>
    <button disabled={session.is_riding} on.click={session.name_limit()}>
      "Guess {session.chosen}"
    </button>
    <button
      data-tip="Shows the best floor. The night then earns no stars."
      disabled={session.is_riding}
      on.click={hints.ask()}
    >
      "Hint"
    </button>
  </div>
}

view FloorPicker() {
  <div class="picker">
    <button class="icon" aria-label="One floor down" on.click={session.choose(session.chosen - 1)}>
      <Icon name={icons.minus}/>
    </button>
    <input
      type="range"
      aria-label="Floor"
      min={session.position.lowest}
      max={session.position.highest}
      disabled={session.is_riding}
      value={Int(session.chosen)}
      on.input={session.choose(value)}
    />
    <button class="icon" aria-label="One floor up" on.click={session.choose(session.chosen + 1)}>
      <Icon name={icons.plus}/>
    </button>
  </div>
}

view Prospects() {
  trips = session.night.prospects(session.chosen)

  <div class="prospects">
    for trip in trips key trip.outcome.name { <Prospect trip={trip}/> }
    if trips.is_empty() {
      <p class="known">"Cards are known to survive there. Pick a higher floor to test."</p>
    }
  </div>
}

view Prospect(trip: Trip) {
  <p class="prospect {trip.outcome.name}">
    <span>
      if trip.outcome == :died { "If it dies" } else { "If it survives" }
    </span>
    <strong>"+{trip.minutes} min"</strong>
    if trip.to().is_stranded() {
      <small class="peril">"Out of cards, unsolved"</small>
    } else if session.night.spent + trip.minutes >= session.night.dawn() {
      <small class="peril">"Dawn breaks first"</small>
    } else {
      <small>"The limit is {words.limits(trip.to())}"</small>
    }
  </p>
}
