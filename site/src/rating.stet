// How a night that was won is rated.
import ./night { grace }

pub const most_stars = 3

// Three stars for meeting the target, two for using no more than half of the time from there to
// dawn, and otherwise one.
pub fn stars(spent: Int, target: Int) -> Int {
  if spent <= target { most_stars } else if spent <= target + grace / 2 { 2 } else { 1 }
}

expect [226, 227, 241, 242].map(spent => stars(spent, 226)) == [3, 2, 2, 1]
