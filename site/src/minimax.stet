// What "the least time" means. These definitions are far too slow to run, and are here for the
// proofs: plan.stet works the same numbers out quickly, and is proved to agree.
import ./hotel { Floor, Hotel, longest_trip }
import ./position { Outcome, Position }

// The least time in which the limit is sure to be found from here, whatever the hotel answers.
pub spec fn least_time(hotel: Hotel, position: Position) -> Int {
  decreases (position.highest - position.lowest, 2, 0)
  claim 0 <= result <= longest_trip * (position.highest - position.lowest)

  if position.is_solved() or position.is_stranded() { return 0 }
  least_up_to(hotel, position, position.reach())
}

// The same, if the next test has to be on floor `top` or below it.
pub spec fn least_up_to(hotel: Hotel, position: Position, top: Floor) -> Int {
  require position.can_test(top)
  decreases (position.highest - position.lowest, 1, top)
  claim 0 <= result <= longest_trip * (position.highest - position.lowest)

  worst = max(time_if(hotel, position, top, :survived), time_if(hotel, position, top, :died))
  if top == position.lowest + 1 { return worst }
  min(worst, least_up_to(hotel, position, top - 1))
}

// The time for one test with this outcome, and for the best play after it.
pub spec fn time_if(hotel: Hotel, position: Position, floor: Floor, outcome: Outcome) -> Int {
  require position.can_test(floor)
  decreases (position.highest - position.lowest, 0, 0)
  claim 0 <= result <= longest_trip * (position.highest - position.lowest)

  position.minutes_for(hotel, floor, outcome) + least_time(hotel, position.after(floor, outcome))
}

// The time for a test whose outcome is chosen to hurt, and for the best play after it.
pub spec fn worst_time(hotel: Hotel, position: Position, floor: Floor) -> Int {
  require position.can_test(floor)

  max(time_if(hotel, position, floor, :survived), time_if(hotel, position, floor, :died))
}

// The answer that the hotel gives. A card survives only if that's strictly worse for the porter, so
// it dies on a tie. Saved nights are replayed through this, and a change here would rewrite them.
pub spec fn worst_outcome(hotel: Hotel, position: Position, floor: Floor) -> Outcome {
  require position.can_test(floor)

  if position.after(floor, :died).is_stranded() { return :died }
  if time_if(hotel, position, floor, :survived) > time_if(hotel, position, floor, :died) {
    return :survived
  }

  :died
}

// Testing this floor risks nothing, and still allows the least time.
pub spec fn is_best(hotel: Hotel, position: Position, floor: Floor) -> Bool {
  position.can_test(floor)
    and not position.after(floor, :died).is_stranded()
    and worst_time(hotel, position, floor) == least_time(hotel, position)
}

// Only one floor is the lowest of the best, so this leaves no choice.
pub spec fn is_lowest_best(hotel: Hotel, position: Position, floor: Floor) -> Bool {
  is_best(hotel, position, floor)
    and every lower in 0..floor { not is_best(hotel, position, lower) }
}
