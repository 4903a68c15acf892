// The best strategy, as the route that it takes for each limit that the hotel might have.
import ./choices
import ./hotel { Floor, Hotel }
import ./minimax { is_best, is_lowest_best, least_time, worst_outcome, worst_time }
import ./night { Night, Trip, is_walk, position_after }
import ./position { Outcome, Position, opening }

// The floor that the best strategy tests here. Several may be equally good, and if the player chose
// one of them, so does this. That way a perfect night is always a path in the tree.
pub fn next_floor(night: Night, position: Position) -> Floor {
  proved require position.can_test(position.highest) and position.highest <= night.plan.hotel.floors
  claim position.lowest < result <= position.reach()
  claim worst_time(night.plan.hotel, position, result) == least_time(night.plan.hotel, position)
  spec hotel = night.plan.hotel
  claim every trip in night.trips {
    if trip.from == position and is_best(hotel, position, trip.floor) { result == trip.floor }
  }

  claim is_lowest_best(hotel, position, result)
    or any trip in night.trips { trip.from == position and trip.floor == result }
  claim never panics
  claim terminates

  proof walk_narrows(hotel, night.trips)
  if night.trips.first_where(trip => trip.from == position) is some(trip)
      and choices.minutes_lost(night.plan.value, position, trip.floor) == 0 {
    return trip.floor
  }

  choices.best_floor(night.plan.value, position)
}

// The best floor to test now, or the lowest if several are. It's none if there's nothing more to
// test.
pub fn hint(night: Night) -> Floor? {
  claim (result is not none) == night.can_test(night.position.highest)
  claim if result is some(floor) { is_lowest_best(night.plan.hotel, night.position, floor) }
  claim never panics
  claim terminates

  if not night.can_test(night.position.highest) { return none }
  choices.best_floor(night.plan.value, night.position)
}

// The tests that the best strategy makes if this is the limit.
pub fn route(night: Night, limit: Floor) -> List<Trip> {
  proved require limit <= night.plan.hotel.floors
  spec hotel = night.plan.hotel

  // It finishes within the target, at the player's own charges.
  claim result.sum(trip => trip.minutes) <= least_time(hotel, opening(hotel))
  claim every trip in result {
    trip.minutes == trip.from.minutes_for(hotel, trip.floor, trip.outcome)
  }

  // Its answers fit this limit and no other, and it doesn't lose more cards than there are.
  claim every other in 0..=hotel.floors {
    (other == limit) == every trip in result { trip.agrees_with(other) }
  }

  claim result.count(trip => trip.outcome == :died) <= hotel.cards

  // It doesn't peek at the limit.
  claim is_route(night, result) and position_after(hotel, result).allows(limit)
  claim never panics
  claim terminates

  var trips = List<Trip>(), position = opening(night.plan.hotel)
  while not position.is_solved() {
    invariant position.allows(limit)
      and position.highest <= hotel.floors
      and not position.is_stranded()
    invariant trips.size + position.highest - position.lowest <= hotel.floors
    invariant position == position_after(hotel, trips)
    invariant position.cards == hotel.cards - trips.count(trip => trip.outcome == :died)
    invariant trips.sum(trip => trip.minutes) + least_time(hotel, position)
      <= least_time(hotel, opening(hotel))
    invariant every other in 0..=hotel.floors {
      position.allows(other) == every trip in trips { trip.agrees_with(other) }
    }

    floor = next_floor(night, position)
    outcome: Outcome = if floor <= limit { :survived } else { :died }
    trips.push(Trip(night.plan.hotel, position, floor, outcome))
    position = position.after(floor, outcome)
  }

  trips
}

// These trips go on until one limit is left, and each floor is chosen only from where the last trip
// left the porter.
pub spec fn is_route(night: Night, trips: [Trip]) -> Bool {
  hotel = night.plan.hotel
  is_walk(hotel, trips) and position_after(hotel, trips).is_solved() and every trip in trips {
    trip.from.highest <= hotel.floors and trip.floor == next_floor(night, trip.from)
  }
}

// If two routes test the same floor, they get there by the same trips.
pub proof fn one_place_for_each_floor(night: Night, a: [Trip], b: [Trip], i: Size, j: Size) {
  require is_route(night, a), is_route(night, b)
  require i < a.size, j < b.size, a[i].floor == b[j].floor
  claim i == j and a[..i] == b[..j] and a[i].from == b[j].from

  // They agree until one of them tests that floor, and the other can't test it twice.
  walk_narrows(night.plan.hotel, a)
  walk_narrows(night.plan.hotel, b)
  routes_agree(night, a, b, a[i].floor, min(i, j))
}

// A night that finds the limit within the target is the best strategy's route to that limit.
pub proof fn perfect_night_is_a_route(night: Night) {
  require night.position.is_solved(), night.spent <= night.plan.target()

  spec limit = night.position.lowest
  claim route(night, limit) == night.trips

  best = route(night, limit)
  walk_narrows(night.plan.hotel, night.trips)
  walk_narrows(night.plan.hotel, best)

  // Every floor of a perfect night was a best one, so the strategy would have chosen it too.
  prove is_route(night, night.trips)
  routes_agree(night, night.trips, best, limit, min(night.trips.size, best.size))
}

// The limit that's left if the best strategy goes on from here, and every answer is the worst.
pub spec fn hardest_limit(night: Night, position: Position) -> Floor {
  require position.highest <= night.plan.hotel.floors
  decreases position.highest - position.lowest
  claim position.allows(result)

  if not position.can_test(position.highest) { return position.lowest }
  floor = next_floor(night, position)
  hardest_limit(night, position.after(floor, worst_outcome(night.plan.hotel, position, floor)))
}

// The route to that limit takes the whole of the target.
pub proof fn hardest_route_takes_the_target(night: Night) {
  spec limit = hardest_limit(night, opening(night.plan.hotel))
  claim route(night, limit).sum(trip => trip.minutes) == night.plan.target()

  trips = route(night, limit)
  never_gets_ahead(night, trips, limit, trips.size)
}

// On the way to the hardest limit, the time spent and the least that's left add up to the target.
proof fn never_gets_ahead(night: Night, trips: [Trip], limit: Floor, count: Size) {
  spec hotel = night.plan.hotel

  require is_route(night, trips), count <= trips.size
  require limit == hardest_limit(night, opening(hotel))
  require every trip in trips { trip.agrees_with(limit) }

  spec position = position_after(hotel, trips[..count])
  claim position.highest <= hotel.floors and hardest_limit(night, position) == limit
  claim trips[..count].sum(trip => trip.minutes) + least_time(hotel, position)
    == night.plan.target()

  if count > 0 { never_gets_ahead(night, trips, limit, count - 1) }
}

// Two routes are the same for as long as some limit fits both.
proof fn routes_agree(night: Night, a: [Trip], b: [Trip], limit: Floor, count: Size) {
  require is_route(night, a), is_route(night, b), count <= a.size, count <= b.size
  require position_after(night.plan.hotel, a[..count]).allows(limit)
  require position_after(night.plan.hotel, b[..count]).allows(limit)
  claim a[..count] == b[..count]

  if count > 0 { routes_agree(night, a, b, limit, count - 1) }
}

// Every trip starts among the limits that each earlier one left.
proof fn walk_narrows(hotel: Hotel, trips: [Trip]) {
  require is_walk(hotel, trips)
  claim every later in 0..trips.size {
    every earlier in 0..later { is_within(trips[later].from, trips[earlier].to()) }
  }

  claim every trip in trips { is_within(position_after(hotel, trips), trip.to()) }

  if trips.size > 0 { walk_narrows(hotel, trips[..trips.size - 1]) }
}

spec fn is_within(inner: Position, outer: Position) -> Bool {
  outer.lowest <= inner.lowest and inner.highest <= outer.highest
}
