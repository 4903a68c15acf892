// The two sides' choices: the hotel's answer to a test, and the porter's best floor.
import ./hotel { Floor, Hotel }
import ./minimax { is_lowest_best, least_time, least_up_to, time_if, worst_outcome, worst_time }
import ./plan { Plan }
import ./position { Outcome, Position }

// The time for one test with this outcome, and for the best play after it.
pub fn time_after(plan: Plan, position: Position, floor: Floor, outcome: Outcome) -> Int {
  proved require position.can_test(floor) and position.highest <= plan.hotel.floors
  claim result == time_if(plan.hotel, position, floor, outcome)

  position.minutes_for(plan.hotel, floor, outcome) + plan.time_left(position.after(floor, outcome))
}

// The hotel picks the outcome with the greatest remaining cost, and the card dies on a tie. Being
// stranded costs more than any number of minutes.
pub fn answer(plan: Plan, position: Position, floor: Floor) -> Outcome {
  proved require position.can_test(floor) and position.highest <= plan.hotel.floors
  claim result == worst_outcome(plan.hotel, position, floor)
  claim if position.after(floor, :died).is_stranded() {
    result == :died
  } else {
    time_if(plan.hotel, position, floor, result) == worst_time(plan.hotel, position, floor)
  }

  if floor > position.reach() { return :died }
  if_survived = time_after(plan, position, floor, :survived)
  if time_after(plan, position, floor, :died) >= if_survived { :died } else { :survived }
}

// How much longer than the best this test makes the night. It's none if it strands the porter.
pub fn minutes_lost(plan: Plan, position: Position, floor: Floor) -> Int? {
  proved require position.can_test(floor) and position.highest <= plan.hotel.floors
  claim (result is none) == position.after(floor, :died).is_stranded()
  claim if result is some(lost) {
    lost >= 0 and lost == worst_time(plan.hotel, position, floor) - least_time(plan.hotel, position)
  }

  if floor > position.reach() { return none }
  proof no_floor_is_quicker(plan.hotel, position, floor, position.reach())
  time_after(plan, position, floor, answer(plan, position, floor)) - plan.time_left(position)
}

// The lowest floor that loses no time.
pub fn best_floor(plan: Plan, position: Position) -> Floor {
  proved require position.can_test(position.highest) and position.highest <= plan.hotel.floors
  claim position.lowest < result <= position.reach()
  claim is_lowest_best(plan.hotel, position, result)

  var best: Floor = position.lowest + 1
  for floor in position.lowest + 2..position.reach() + 1 {
    invariant worst_time(plan.hotel, position, best) == least_up_to(plan.hotel, position, floor - 1)
    invariant every lower in position.lowest + 1..best {
      worst_time(plan.hotel, position, lower) > worst_time(plan.hotel, position, best)
    }

    if worst_case(plan, position, floor) < worst_case(plan, position, best) { best = floor }
  }

  best
}

fn worst_case(plan: Plan, position: Position, floor: Floor) -> Int {
  proved require position.can_test(floor) and position.highest <= plan.hotel.floors

  max(time_after(plan, position, floor, :survived), time_after(plan, position, floor, :died))
}

pub proof fn no_floor_is_quicker(hotel: Hotel, position: Position, floor: Floor, top: Floor) {
  require position.can_test(floor), position.can_test(top), floor <= top
  claim least_up_to(hotel, position, top) <= worst_time(hotel, position, floor)

  if floor < top { no_floor_is_quicker(hotel, position, floor, top - 1) }
}
