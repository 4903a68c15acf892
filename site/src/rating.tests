import ./hotel { Floor }
import ./night { replay }
import ./plan { Plan }
import ./samples { grand }

// These are nights in the first hotel, with the stars that each is worth.
const nights: List<(List<Floor>, Floor, Int)> = [
  ([16, 22, 18, 19, 20, 21], 20, 3),
  ([15, 21, 24, 26, 27, 28, 29, 30], 29, 2),
  ([10, 20, 14, 11, 12, 13], 12, 1),
  ([16, 22], 19, 0),
  ([30, 29, 5], 0, 0),
]

test "a hotel has the stars of its best night that wasn't practice" (played: List<(u8, Bool)>) {
  plan = Frozen.of(Plan(grand))
  var records = Records(), best = 0
  for (pick, is_practice) in played {
    (floors, named, worth) = nights[Int(pick) % nights.size]
    records.note(replay(plan, floors, named: named), is_practice)
    if not is_practice { best = max(best, worth) }
    expect Venue.all.map(venue => records.stars_at(venue)) == [0, best, 0, 0, 0, 0]
  }
}
