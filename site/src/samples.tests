// The hotels, routes and dates that tests share.
import random
import ./catalog { Venue }
import ./daily { Day }
import ./hotel { Height, Hotel, Spares }
import ./night { Night }
import ./plan { Plan }

pub const grand = Venue.grand.hotel()

// One of the best routes in The Grand. It finds that the limit is floor 20.
pub const perfect_route: List<Int> = [16, 22, 18, 19, 20, 21]

// A test begins on 2027-03-01 unless it sets the clock, and days are counted from 2027-01-01.
pub const march_1: Day = 59
pub const february_28: Day = march_1 - 1
pub const march_2: Day = march_1 + 1

// The hotels of 2027-03-01 and of the day after.
pub const tonights_hotel = Hotel {
  floors: 30,
  cards: 3,
  per_floor: 2,
  per_trip: 40,
  per_return: 37,
}

pub const tomorrows_hotel = Hotel {
  floors: 38,
  cards: 3,
  per_floor: 1,
  per_trip: 24,
  per_return: 18,
}

// The best route in the hotel of 2027-03-01. It finds floor 15.
pub const tonights_route: List<Int> = [15, 21, 17, 16]

pub const small_hotel = Hotel { floors: 10, cards: 2, per_floor: 1, per_trip: 10, per_return: 5 }

// Floors 2, 3 and 4 are equally good first tests here.
pub const tied_hotel = Hotel { floors: 8, cards: 2, per_floor: 0, per_trip: 10, per_return: 0 }

pub fn quickest_hotel(floors: Height, cards: Spares) -> Hotel {
  Hotel { floors, cards, per_floor: 0, per_trip: 1, per_return: 0 }
}

pub fn slowest_hotel(floors: Height, cards: Spares) -> Hotel {
  Hotel { floors, cards, per_floor: 3, per_trip: 60, per_return: 60 }
}

// Every floor from the first to `top`.
pub fn climb(top: Int) -> List<Int> { List.filled_by(top, index => index + 1) }

// A night of random trips in a random hotel, up to where nothing more can be tested.
pub fn drawn_night(edit rng: random.Rng) -> Night {
  // Small charges are the likeliest to upset a scale, so they're drawn as often as large ones.
  most_charge = if rng.below(2) == 0 { 2 } else { 60 }
  per_floor = rng.below(4)
  least_per_trip = if per_floor == 0 { 1 } else { 0 }
  hotel = Hotel {
    floors: 4 + rng.below(37),
    cards: 1 + rng.below(4),
    per_floor,
    per_trip: least_per_trip + rng.below(most_charge + 1 - least_per_trip),
    per_return: rng.below(most_charge + 1),
  }

  var played = Night(Frozen.of(Plan(hotel)))
  while played.can_test(played.position.highest) {
    top = if rng.below(8) == 0 { played.position.highest } else { played.position.reach() }
    expect played.try_card(top - rng.below(top - played.position.lowest))
  }

  played
}

// The hotels and routes of some such nights.
pub fn drawn_routes(seed: Int, count: Int) -> List<(Hotel, List<Int>)> {
  var rng = random.new(seed), routes = List<(Hotel, List<Int>)>()
  for _ in 0..count {
    played = drawn_night(edit rng)
    routes.push((played.plan.hotel, played.trips.map(trip => Int(trip.floor))))
  }

  routes
}
