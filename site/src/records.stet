// The player's stars, as they're kept in the browser.
import storage
import ./catalog { Venue }
import ./night { Night }
import ./rating { Records }

live records = storage.slot("records", Records())

pub fn stars_at(venue: Venue) -> Int { @records.value.stars_at(venue) }

pub fn note(night: Night, is_practice: Bool) {
  if rating.earned(night, is_practice) > 0 { @records.change(it => it.note(night, is_practice)) }
}
