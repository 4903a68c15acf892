import ./samples { climb, grand }

fn play(floors: [Floor], named: Floor? = none) -> Night {
  replay(Frozen.of(Plan(grand)), floors, named: named)
}

test "a perfect night takes exactly the target" {
  night = play([16, 22, 18, 19, 20, 21], named: 20)
  expect night.trips.map(trip => trip.minutes) == [36, 26 + 32, 38, 21, 21, 21 + 31]
  expect night.trips.map(trip => trip.card) == [1, 1, 2, 2, 2, 2]
  expect night.spent == 226 and night.plan.target() == 226 and night.dawn() == 256
  expect night.ending() == Ending.found(20)
}

test "a floor whose answer is known is refused, and costs nothing" {
  night = play([16, 16, 3, 0, 22, 22, 30, 40])
  expect night.trips.map(trip => trip.floor) == [16, 22]
  expect night.spent == 94
}

test "a guess is always wrong" {
  expect play([16, 22], named: 21).ending() == Ending.wrong(21, 16)
  expect play([16, 22], named: 16).ending() == Ending.wrong(16, 21)
  expect play([16, 22], named: 22).ending() is none
}

test "nothing can be tested or named once the cards are gone" {
  night = play([30, 29, 28, 1], named: 5)
  expect night.trips.size == 3 and night.ending() == Ending.stranded
}

test "climbing one floor at a time runs into the dawn" {
  night = play(climb(30).map(floor => Floor(floor)))
  expect night.trips.size == 13 and night.spent == 273 and night.ending() == Ending.too_late
}

test "the stroke of dawn is too late, and a minute before it isn't" {
  // With no charge but the trip, three tests would do, and this route takes four.
  for (per_trip, ending) in [(29, Ending.found(3)), (30, Ending.too_late)] {
    hotel = Hotel { floors: 4, cards: 3, per_floor: 0, per_trip, per_return: 0 }
    night = replay(Frozen.of(Plan(hotel)), [1, 2, 3, 4], named: 3)
    expect night.ending() == ending
  }
}

test "the best floors win any hotel, in exactly the target" (hotel: Hotel) {
  var night = Night(Frozen.of(Plan(hotel)))
  while not night.position.is_solved() {
    expect night.try_card(choices.best_floor(night.plan.value, night.position))
  }

  limit = night.position.lowest
  expect night.name_limit(limit) and night.ending() == Ending.found(limit)
  expect night.spent == night.plan.target()
}

test "a trip costs what was shown for its outcome" (hotel: Hotel, floors: List<Floor>) {
  var night = Night(Frozen.of(Plan(hotel)))
  for floor in floors {
    (offers, before) = (night.prospects(floor), copy night.spent)
    expect night.try_card(floor) == not offers.is_empty()
    outcome = night.trips.last()?.outcome
    price = offers.first_where(offer => offer.outcome == outcome)?.minutes else 0
    expect night.spent == before + price
  }
}

// These answers came from a separate search. The deaths on floors 20 and 10 are ties.
test "a night that was saved by an earlier version gets the same answers" {
  hotel = Hotel { floors: 40, cards: 4, per_floor: 0, per_trip: 10, per_return: 0 }
  night = replay(Frozen.of(Plan(hotel)), [20, 20, 10, 30, 3, 7, 5, 4], named: 3)
  expect night.trips.map(trip => trip.floor) == [20, 10, 3, 7, 5]
  expect night.trips.map(trip => trip.outcome) == [:died, :died, :survived, :died, :died]
  expect night.ending() == Ending.stranded
}
