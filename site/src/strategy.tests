import ./hotel { Hotel }
import ./night { replay }
import ./plan { Plan }
import ./samples { grand }

fn floors_for(night: Night, limit: Floor) -> List<Floor> {
  route(night, limit).map(trip => trip.floor)
}

test "the route follows the answers that its limit gives" {
  night = replay(Frozen.of(Plan(grand)), [])
  expect floors_for(night, 20) == [16, 22, 18, 19, 20, 21]
  expect floors_for(night, 16) == [16, 22, 18, 17]
}

test "of two equally good floors, the strategy takes the player's" {
  hotel = Hotel { floors: 6, cards: 3, per_floor: 0, per_trip: 10, per_return: 0 }
  plan = Frozen.of(Plan(hotel))
  expect floors_for(replay(plan, []), 0)[0] == 3
  expect floors_for(replay(plan, [4]), 0)[0] == 4
  expect floors_for(replay(plan, [5]), 0)[0] == 3
}

test "the slowest route takes exactly the target" (hotel: Hotel) {
  night = replay(Frozen.of(Plan(hotel)), [])
  times =
    List.filled_by(hotel.floors + 1, limit => route(night, Floor(limit)).sum(trip => trip.minutes))
  expect times.max() == night.plan.target()
}

test "of two equally good floors, the hint is the lower" {
  hotel = Hotel { floors: 6, cards: 3, per_floor: 0, per_trip: 10, per_return: 0 }
  night = replay(Frozen.of(Plan(hotel)), [])
  expect choices.minutes_lost(night.plan.value, night.position, 4) == 0
  expect hint(night) == 3
}

test "any perfect night is a route" (hotel: Hotel, pick: u8) {
  var night = Night(Frozen.of(Plan(hotel)))
  while not night.position.is_solved() {
    at = copy night.position
    open = List.filled_by(at.highest - at.lowest, index => Floor(at.lowest + 1 + index))
    best = open.filter(floor => choices.minutes_lost(night.plan.value, at, floor) == 0)
    expect night.try_card(best[Int(pick) % best.size])
  }

  expect route(night, night.position.lowest) == night.trips
}
