// A hotel's floors, its spare cards and what its elevator charges. The player's clock and the
// target time are both worked out from here, so they can't be charged differently.
import json { Json }

pub const fewest_floors = 4
pub const most_floors = 40
pub const most_cards = 4
pub const slowest_pace = 3
pub const most_charge = 60

// The minutes to ride to the top of the tallest, slowest hotel, and to come back with a dead card.
pub const longest_trip = 2 * (most_charge + slowest_pace * most_floors)

// Floor 0 is the lobby, where the desk is. A limit of 0 means that cards die on every floor.
pub type Floor = Int where 0 <= it <= most_floors
pub type Cards = Int where 0 <= it <= most_cards

pub type Height = Int where fewest_floors <= it <= most_floors
pub type Spares = Int where 1 <= it <= most_cards
pub type Pace = Int where 0 <= it <= slowest_pace
pub type Charge = Int where 0 <= it <= most_charge

pub data Hotel {
  floors: Height,
  cards: Spares,
  // The minutes for each floor that the elevator travels, up or down.
  per_floor: Pace,
  // The minutes for each trip, however short: calling the elevator and trying a door.
  per_trip: Charge,
  // The minutes at the desk, to sign for a dead card.
  per_return: Charge,
} where trips_cost_time(per_trip, per_floor)

pub Hotel is Json

// Every trip goes at least one floor, so either charge will do.
pub fn trips_cost_time(per_trip: Charge, per_floor: Pace) -> Bool { per_trip > 0 or per_floor > 0 }

// The minutes to ride from one floor to another and try a card there.
pub fn Hotel.trip_minutes(self, from: Floor, to: Floor) -> Int {
  @per_trip + @per_floor * (to - from).abs()
}

// The minutes to carry a dead card down from a floor and sign for it.
pub fn Hotel.return_minutes(self, from: Floor) -> Int { @per_floor * from + @per_return }
