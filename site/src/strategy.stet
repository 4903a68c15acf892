// The best strategy, as the route that it takes for each limit that the hotel might have.
import ./choices
import ./hotel { Floor }
import ./minimax { is_lowest_best, least_time, worst_time }
import ./night { Night, Trip, position_after }
import ./position { Outcome, Position, opening }

// The floor that the best strategy tests here. Several may be equally good, and if the player chose
// one of them, so does this. That way a perfect night is always a path in the tree.
pub fn next_floor(night: Night, position: Position) -> Floor {
  proved require position.can_test(position.highest) and position.highest <= night.plan.hotel.floors
  claim position.lowest < result <= position.reach()
  claim worst_time(night.plan.hotel, position, result) == least_time(night.plan.hotel, position)
  claim never panics
  claim terminates

  if night.trips.first_where(trip => trip.from == position) is some(trip)
      and choices.minutes_lost(night.plan.value, position, trip.floor) == 0 {
    return trip.floor
  }

  choices.best_floor(night.plan.value, position)
}

// The best floor to test now, or the lowest if several are. It's none if there's nothing more to
// test.
pub fn hint(night: Night) -> Floor? {
  claim (result is not none) == night.can_test(night.position.highest)
  claim if result is some(floor) {
    night.position.lowest < floor <= night.position.reach()
      and worst_time(night.plan.hotel, night.position, floor)
        == least_time(night.plan.hotel, night.position)
  }

  claim if result is some(floor) { is_lowest_best(night.plan.hotel, night.position, floor) }

  claim never panics
  claim terminates

  if not night.can_test(night.position.highest) { return none }
  choices.best_floor(night.plan.value, night.position)
}

// The tests that the best strategy makes if this is the limit.
pub fn route(night: Night, limit: Floor) -> List<Trip> {
  proved require limit <= night.plan.hotel.floors
  spec hotel = night.plan.hotel

  // It finishes within the target, at the player's own charges.
  claim result.sum(trip => trip.minutes) <= least_time(hotel, opening(hotel))
  claim every trip in result {
    trip.minutes == trip.from.minutes_for(hotel, trip.floor, trip.outcome)
  }

  // Its answers fit this limit and no other, and it doesn't lose more cards than there are.
  claim every other in 0..=hotel.floors {
    (other == limit) == every trip in result { trip.agrees_with(other) }
  }

  claim result.count(trip => trip.outcome == :died) <= hotel.cards

  // It doesn't peek at the limit. Each floor is chosen only from where the last trip left it.
  claim every i, trip in result {
    trip.from == position_after(hotel, result[..i])
      and trip.from.highest <= hotel.floors
      and trip.floor == next_floor(night, trip.from)
  }

  claim never panics
  claim terminates

  var trips = List<Trip>(), position = opening(night.plan.hotel)
  while not position.is_solved() {
    invariant position.allows(limit)
      and position.highest <= hotel.floors
      and not position.is_stranded()
    invariant position == position_after(hotel, trips)
    invariant position.cards == hotel.cards - trips.count(trip => trip.outcome == :died)
    invariant trips.sum(trip => trip.minutes) + least_time(hotel, position)
      <= least_time(hotel, opening(hotel))
    invariant every other in 0..=hotel.floors {
      position.allows(other) == every trip in trips { trip.agrees_with(other) }
    }

    floor = next_floor(night, position)
    outcome: Outcome = if floor <= limit { :survived } else { :died }
    trips.push(Trip(night.plan.hotel, position, floor, outcome))
    position = position.after(floor, outcome)
  }

  trips
}
