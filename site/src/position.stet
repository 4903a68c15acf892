// Everything that decides what the rest of a night can cost.
import ./hotel { Cards, Floor, Hotel }

pub type Outcome = survived | died

// The limit is one of `lowest..=highest`. The porter is at the desk, or else on the floor where a
// card has just survived.
pub data Position { lowest: Floor, highest: Floor, cards: Cards, porter: Floor }
  where lowest <= highest and (porter == 0 or porter == lowest)

pub fn opening(hotel: Hotel) -> Position {
  Position { lowest: 0, highest: hotel.floors, cards: hotel.cards, porter: 0 }
}

pub fn Position.is_solved(self) -> Bool { @lowest == @highest }

// The cards are gone and several limits are left, so no amount of time would settle it.
pub fn Position.is_stranded(self) -> Bool { @cards == 0 and @lowest < @highest }

pub fn Position.allows(self, limit: Int) -> Bool { @lowest <= limit <= @highest }

// A floor can be tested if there's a card to test it with, and its answer isn't known.
pub fn Position.can_test(self, floor: Int) -> Bool { @cards > 0 and @lowest < floor <= @highest }

// The highest floor that can be tested with no risk of being stranded. The last card has to go up
// one floor at a time.
pub fn Position.reach(self) -> Floor {
  if @cards > 1 { @highest } else { min(@lowest + 1, @highest) }
}

pub fn Position.after(self, floor: Floor, outcome: Outcome) -> Position {
  proved require @can_test(floor)

  match outcome {
    :survived => Position { ..self, lowest: floor, porter: floor }
    :died => Position { ..self, highest: floor - 1, cards: @cards - 1, porter: 0 }
  }
}

// What one test adds to the clock.
pub fn Position.minutes_for(self, hotel: Hotel, floor: Floor, outcome: Outcome) -> Int {
  hotel.trip_minutes(@porter, floor)
    + if outcome == :died { hotel.return_minutes(floor) } else { 0 }
}
