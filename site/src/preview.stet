// The best strategy for a hotel that's only being looked at.
import ./daily { Day, hotel_on }
import ./journal { Journal }
import ./minimax { is_lowest_best }
import ./night { Night }
import ./paths { Path }
import ./plan { Plan }
import ./strategy

// The night has no trips, so no floor of the player's can break a tie. `best` has a path for each
// limit.
pub type Preview { pub readonly night: Night, pub readonly best: List<Path> }

// It's none while a shift could earn stars by copying it.
pub fn preview_of(plan: Frozen<Plan>, journal: Journal, today: Day?) -> Preview? {
  claim (result is none) == any day: Day {
    hotel_on(day) == plan.hotel
      and journal.logbook.score_on(day) is none
      and (journal.shift == day or (today == day and journal.has_try(day)))
  }

  // It has the best strategy's route to each limit of this very hotel, by the lowest best floors.
  claim if result is some(shown) {
    shown.night.plan.hotel == plan.hotel
      and shown.night.trips.is_empty()
      and shown.best.size == plan.hotel.floors + 1
      and every limit, path in shown.best {
        trips = strategy.route(shown.night, limit)
        paths.is_path_of(plan.hotel, trips, path)
          and every trip in trips { is_lowest_best(plan.hotel, trip.from, trip.floor) }
      }
  }

  // Its longest branch takes the target.
  claim if result is some(shown) {
    (every path in shown.best { path.minutes <= plan.target() })
      and any path in shown.best { path.minutes == plan.target() }
  }

  claim never panics
  claim terminates

  if journal.stake_in(plan.hotel, today) is not none { return none }
  night = Night(plan)
  proof paths.a_path_takes_the_target(night)
  Preview { night, best: paths.best_paths(night) }
}
