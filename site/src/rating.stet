// How a night is rated, and the best rating that each hotel has had.
import json { Json }
import ./catalog { Venue }
import ./night { Night, grace }

pub const most_stars = 3

// Three stars for meeting the target, two for using no more than half of the time from there to
// dawn, and otherwise one.
fn stars(spent: Int, target: Int) -> Int {
  if spent <= target { most_stars } else if spent <= target + grace / 2 { 2 } else { 1 }
}

expect [226, 227, 241, 242].map(spent => stars(spent, 226)) == [3, 2, 2, 1]

// A night earns none unless it's won, and isn't practice.
pub fn earned(night: Night, is_practice: Bool) -> Int {
  spec counts = night.ending() is some(:found(_)) and not is_practice
  spec over = night.spent - night.plan.target()
  claim result == if not counts { 0 } else if over == 0 { 3 } else if over <= 15 { 2 } else { 1 }
  claim never panics
  claim terminates

  if is_practice or night.ending() is not some(:found(_)) { return 0 }
  stars(night.spent, night.plan.target())
}

// The most stars that have been earned in each of the game's own hotels.
pub type Records { stars: Map<Text, Int> = Map() }
pub Records is Json

pub fn Records.new() -> Records {
  claim every venue: Venue { result.stars_at(venue) == 0 }

  Records {}
}

pub fn Records.stars_at(self, venue: Venue) -> Int { @stars.get(venue.name) else 0 }

pub fn Records.note(edit self, night: Night, is_practice: Bool) {
  claim every venue: Venue {
    before = (old self).stars_at(venue)
    is_here = venue.hotel() == night.plan.hotel and earned(night, is_practice) > 0
    @stars_at(venue) == if is_here { max(before, earned(night, is_practice)) } else { before }
  }

  // Nobody loses a star, or gains one by practice.
  claim every venue: Venue { @stars_at(venue) >= (old self).stars_at(venue) }
  claim if is_practice { identical(self, old self) }
  claim never panics
  claim terminates

  venue = catalog.venue_of(night.plan.hotel) else return
  count = earned(night, is_practice)
  if count > 0 { @stars[venue.name] = max(count, @stars_at(venue)) }
}
