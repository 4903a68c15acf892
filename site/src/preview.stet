// The best strategy for a hotel that's only being looked at.
import ./daily { Day }
import ./journal { Journal }
import ./night { Night }
import ./paths { Path }
import ./plan { Plan }

// The night has no trips, so no floor of the player's can break a tie. `best` has a path for each
// limit.
pub type Preview { pub readonly night: Night, pub readonly best: List<Path> }

// It's none while a shift could earn stars by copying it.
pub fn preview_of(plan: Frozen<Plan>, journal: Journal, today: Day?) -> Preview? {
  if journal.is_at_stake(plan.hotel, today) { return none }
  night = Night(plan)
  Preview { night, best: paths.best_paths(night) }
}
