// The hotels that come with the game. Each one rewards a different habit.
import ./hotel { Charge, Height, Hotel, Pace, Spares }

pub table Venue | title: Str | floors: Height | cards: Spares | per_floor: Pace | per_trip: Charge
    | per_return: Charge {
  annex     | "The Annex"     | 12 | 3 | 1 | 20 | 5
  grand     | "The Grand"     | 30 | 3 | 1 | 20 | 10
  antique   | "The Antique"   | 30 | 3 | 3 | 20 | 10
  ministry  | "The Ministry"  | 30 | 3 | 1 | 20 | 60
  interview | "The Interview" | 36 | 2 | 0 | 30 | 0
  spire     | "The Spire"     | 40 | 3 | 1 | 25 | 10
}

pub table blurb(venue: Venue) -> Str {
  :annex     => "Twelve floors, to learn the job."
  :grand     => "The thirtieth floor problem itself."
  :antique   => "The elevator is cranked by hand."
  :ministry  => "Dead cards are reported in triplicate."
  :interview => "The old riddle, where only trips count."
  :spire     => "Forty floors, and no extra card."
}

pub fn Venue.hotel(self) -> Hotel {
  Hotel {
    floors: @floors,
    cards: @cards,
    per_floor: @per_floor,
    per_trip: @per_trip,
    per_return: @per_return,
  }
}

// It's none for a hotel of the player's own design.
pub fn venue_of(hotel: Hotel) -> Venue? { Venue.all.first_where(venue => venue.hotel() == hotel) }

pub fn venue_after(hotel: Hotel) -> Venue? { Venue.all.get(Int(try venue_of(hotel)) + 1) }

pub fn title_of(hotel: Hotel) -> Str { venue_of(hotel)?.title else "Your own hotel" }
