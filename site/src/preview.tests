import ./daily { hotel_on }
import ./hotel { Hotel }
import ./night { replay }
import ./samples { february_28, march_1, march_2, small_hotel, tied_hotel }

fn preview_for(hotel: Hotel, journal: Journal, today: Day?) -> Preview? {
  preview_of(Frozen.of(Plan(hotel)), journal, today)
}

fn best_for(hotel: Hotel) -> List<Path> {
  preview_for(hotel, Journal(hotel), none)?.best else panic("no shift is at stake")
}

test "a small hotel's preview gives the minutes of the best route to each limit" {
  best = best_for(small_hotel)
  expect best.map(path => path.minutes) == [40, 52, 64, 56, 64, 76, 65, 51, 63, 75, 60]
}

test "of equally good floors it takes the lowest, at every fork" {
  best = best_for(tied_hotel)
  expect best[8].stops.map(stop => stop.floor) == [2, 5, 7, 8]
}

test "in any hotel, the longest branch takes the target" (hotel: Hotel) {
  expect best_for(hotel).map(path => path.minutes).max() == Plan(hotel).target()
}

// Whether each of three dates' hotels can be looked at.
fn open_hotels(journal: Journal, today: Day) -> List<Bool> {
  [february_28, march_1, march_2].map(day => preview_for(hotel_on(day), journal, today) is not none)
}

test "a date's tree is held back from its midnight until its shift has a result" {
  var journal = Journal(hotel_on(march_1))
  expect open_hotels(journal, march_1) == [true, false, true]

  night = replay(Frozen.of(Plan(hotel_on(march_1))), [])
  expect journal.accept(copy journal, journal.moves().with_trip(night, 15), none, march_1)
  expect open_hotels(journal, march_1) == [true, false, true]
  expect open_hotels(journal, march_2) == [true, false, false]

  expect journal.accept(copy journal, journal.moves().with_name(20), none, march_2)
  expect open_hotels(journal, march_2) == [true, true, false]
}
