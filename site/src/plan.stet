// The least time from every position in one hotel. It gives the target, the hotel's answers and
// the best strategy.
import ./hotel { Floor, Hotel, most_cards, most_floors }
import ./minimax { least_time, least_up_to, time_if, worst_time }
import ./position { Outcome, Position, opening }

pub type Plan { pub readonly hotel: Hotel, times: List<Int> }
  claim is_right_below(@hotel, @times, slots_up_to(@hotel.floors))

const card_counts = most_cards + 1
const floor_counts = most_floors + 1

// Positions with fewer floors in doubt come first, so each one follows all that it can lead to.
fn slot(position: Position) -> Int {
  doubt = position.highest - position.lowest
  stance = if position.porter == 0 { 0 } else { 1 }
  ((doubt * floor_counts + position.lowest) * card_counts + position.cards) * 2 + stance
}

// The number of slots for positions with this many floors in doubt, or fewer.
fn slots_up_to(doubt: Floor) -> Int { (doubt + 1) * floor_counts * card_counts * 2 }

// The position that's kept in a slot, unless that would be above the top floor of any hotel.
fn position_in(index: Size) -> Position? {
  claim every position: Position {
    if slot(position) == index { result == position }
  }

  claim if result is some(position) { slot(position) <= index }

  rest = index / 2 / card_counts
  lowest = rest % floor_counts
  highest = try Floor.of(lowest + rest / floor_counts)
  Position {
    lowest,
    highest,
    cards: index / 2 % card_counts,
    porter: if index % 2 == 0 { 0 } else { lowest },
  }
}

spec fn is_right_below(hotel: Hotel, times: [Int], end: Int) -> Bool {
  times.size >= end and every position: Position {
    if slot(position) < end { times[slot(position)] == least_time(hotel, position) }
  }
}

pub fn Plan.new(hotel: Hotel) -> Plan {
  claim result.hotel == hotel
  claim never panics
  claim terminates

  var times = List<Int>()
  for index in 0..slots_up_to(hotel.floors) {
    invariant times.size == index and is_right_below(hotel, times, index)

    times.push(if position_in(index) is some(position) { solve(hotel, times, position) } else { 0 })
  }

  Plan { hotel, times }
}

// Tries each floor, and looks up what would be left after either answer.
fn solve(hotel: Hotel, times: [Int], position: Position) -> Int {
  proved require is_right_below(hotel, times, slot(position))
  claim result == least_time(hotel, position)

  if position.is_solved() or position.is_stranded() { return 0 }
  var least = worst_in(hotel, times, position, position.lowest + 1)
  for floor in position.lowest + 2..position.reach() + 1 {
    invariant least == least_up_to(hotel, position, floor - 1)

    least = min(least, worst_in(hotel, times, position, floor))
  }

  least
}

fn worst_in(hotel: Hotel, times: [Int], position: Position, floor: Floor) -> Int {
  proved require position.can_test(floor)
  proved require is_right_below(hotel, times, slot(position))
  claim result == worst_time(hotel, position, floor)

  max(
    position.minutes_for(hotel, floor, :survived) + times[slot(position.after(floor, :survived))],
    position.minutes_for(hotel, floor, :died) + times[slot(position.after(floor, :died))],
  )
}

pub fn Plan.time_left(self, position: Position) -> Int {
  proved require position.highest <= @hotel.floors
  claim result == least_time(@hotel, position)

  @times[slot(position)]
}

// The least time in which the limit is sure to be found, from the start of the night.
pub fn Plan.target(self) -> Int {
  claim result == least_time(@hotel, opening(@hotel))

  @time_left(opening(@hotel))
}
