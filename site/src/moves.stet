// All that's saved of a night, and each way in which the player can change it.
import json { Json }
import ./hotel { Floor, Hotel }
import ./night { Night, floors_bring_back, played }
import ./strategy

// A night becomes practice once the player takes a hint or goes back, and then earns no stars.
pub type Moves {
  pub readonly hotel: Hotel,
  pub readonly floors: List<Floor> = [],
  pub readonly named: Floor? = none,
  pub readonly is_practice: Bool = false,
}

pub Moves is Json

pub fn Moves.new(hotel: Hotel) -> Moves {
  claim result == Moves { hotel, floors: [], named: none, is_practice: false }

  Moves { hotel }
}

// Saves `next`, which was made from `seen`, over these moves. Returns false if another tab has
// changed them since. A fresh night depends on nothing that was seen, so it's always saved.
pub fn Moves.accept(edit self, seen: Moves, next: Moves) -> Bool {
  proved require next.is_practice or not seen.is_practice or next == Moves(next.hotel)
  claim result == (old self == seen or next == Moves(next.hotel))
  claim self == if result { next } else { old self }

  // Whichever tab made a night practice, only a fresh night ends that.
  claim if old @is_practice { @is_practice or self == Moves(@hotel) }

  claim never panics
  claim terminates

  if self != seen and next != Moves(next.hotel) { return false }
  self = next
  true
}

// Whether the player has made a trip, taken a hint or named a limit.
pub fn Moves.has_begun(self) -> Bool { self != Moves(@hotel) }

// Whether these are `earlier` with more moves made, and not a fresh night or one that has gone
// back.
pub fn Moves.goes_on_from(self, earlier: Moves) -> Bool {
  @has_begun()
    and @hotel == earlier.hotel
    and earlier.named is none
    and earlier.floors.size <= @floors.size
    and @floors[..earlier.floors.size] == earlier.floors
}

// Adds a trip to `night`, which is what these moves have led to.
pub fn Moves.with_trip(self, night: Night, floor: Floor) -> Moves {
  claim result == Moves { ..self, floors: result.floors }
  claim result.floors == night.trips.map(trip => trip.floor) + [floor]

  // When it's replayed, the earlier trips are as they were, and this is one of the two offered.
  claim if night.can_test(floor) {
    trips = played(night.plan.hotel, result.floors)
    trips == night.trips + [night.prospects(floor)[0]]
      or trips == night.trips + [night.prospects(floor)[1]]
  }

  claim never panics
  claim terminates

  Moves { ..self, floors: tested_floors(night) + [floor] }
}

pub fn Moves.with_name(self, floor: Floor) -> Moves { Moves { ..self, named: floor } }

// The floor to test next, and the moves as they are once the player has been told it.
pub fn Moves.with_hint(self, night: Night) -> (Floor, Moves)? {
  claim (result is none) == (strategy.hint(night) is none)
  claim if result is some((floor, moves)) {
    strategy.hint(night) == floor and moves == Moves { ..self, is_practice: true }
  }

  claim never panics
  claim terminates

  (try strategy.hint(night), Moves { ..self, is_practice: true })
}

// Goes back to when `night` had only this many trips. With none, it's a fresh night.
pub fn rewound(night: Night, kept: Size) -> Moves {
  spec count = min(kept, night.trips.size)
  claim result.hotel == night.plan.hotel and result.named is none
  claim played(result.hotel, result.floors) == night.trips[..count]
  claim result.is_practice == (count > 0) and result.floors.size == count
  claim never panics
  claim terminates

  var floors = tested_floors(night)
  floors.truncate(kept)
  proof floors_bring_back(night, count)
  Moves { hotel: night.plan.hotel, floors, is_practice: not floors.is_empty() }
}

fn tested_floors(night: Night) -> List<Floor> { night.trips.map(trip => trip.floor) }
