// The most stars that the player has earned in each of the game's own hotels.
import json { Json }
import storage
import ./catalog { Venue }
import ./night { Night }
import ./rating

data Records { stars: Map<Text, Int> = Map() }
Records is Json

live records = storage.slot("records", Records {})

pub fn stars_at(venue: Venue) -> Int { @records.value.stars.get(venue.name) else 0 }

pub fn note(night: Night) {
  if night.ending() is not some(:found(_)) { return }
  venue = catalog.venue_of(night.plan.hotel) else return
  earned = rating.stars(night.spent, night.plan.target())
  @records.change(it => it.stars[venue.name] = max(earned, it.stars.get(venue.name) else 0))
}
