type Tiny = Int where 4 <= it <= 6

const hopeless = 1_000_000

// A plain search, written from the brief alone. Unlike the plan, it may test any floor at all,
// even one whose answer is known, and may risk its last card. `tries` stops it going in circles.
fn plain_search(hotel: Hotel, limits: [Int], cards: Int, at: Int, tries: Int) -> Int {
  if limits.size <= 1 { return 0 }
  if cards == 0 or tries == 0 { return hopeless }

  var best = hopeless
  for floor in 1..=hotel.floors {
    ride = hotel.per_trip + hotel.per_floor * max(floor - at, at - floor)
    (high, low) = (limits.filter(limit => limit >= floor), limits.filter(limit => limit < floor))
    var worst = 0
    if not high.is_empty() { worst = plain_search(hotel, high, cards, floor, tries - 1) }
    if not low.is_empty() {
      back = hotel.per_floor * floor + hotel.per_return
      worst = max(worst, back + plain_search(hotel, low, cards - 1, 0, tries - 1))
    }

    best = min(best, ride + worst)
  }

  best
}

test "no route at all beats the target" (floors: Tiny, charges: Hotel) {
  hotel = Hotel { ..charges, floors }
  limits = List.filled_by(floors + 1, limit => Int(limit))
  expect Plan(hotel).target() == plain_search(hotel, limits, hotel.cards, 0, floors)
}

test "with one card, the porter climbs every floor and carries it down from the top" {
  hotel = Hotel { floors: 10, cards: 1, per_floor: 2, per_trip: 5, per_return: 7 }
  expect Plan(hotel).target() == 10 * (5 + 2) + 10 * 2 + 7
}

test "counting only trips gives the answers to the well-known egg riddle" {
  // Each row is the cards, the trips, and the most floors that those can settle.
  for (cards, trips, floors) in [(2, 8, 36), (3, 5, 25), (4, 5, 30)] {
    hotel = Hotel { floors, cards, per_floor: 0, per_trip: 1, per_return: 0 }
    expect Plan(hotel).target() == trips
    expect Plan(Hotel { ..hotel, floors: floors + 1 }).target() == trips + 1
  }
}

test "the largest hotel has a target" {
  hotel = Hotel { floors: 40, cards: 4, per_floor: 1, per_trip: 30, per_return: 5 }
  expect Plan(hotel).target() == 325
}
