import ./night { replay }
import ./plan { Plan }
import ./samples { grand }

test "a stop is timed when the card is tried, and the way down comes after it" {
  path = path_of(grand, replay(Frozen.of(Plan(grand)), [16, 22, 18, 21]).trips)
  expect path.stops.map(stop => stop.minute) == [36, 62, 132, 155]
  expect path.minutes == 155 + 31
}

test "every path runs along the tree's branches" (hotel: Hotel, played: List<Floor>) {
  paths = best_paths(replay(Frozen.of(Plan(hotel)), played))
  tree = forks(paths)
  expect tree.size == hotel.floors and tree.count(fork => fork.parent is none) == 1
  for path in paths {
    for i, stop in path.stops {
      expect tree[stop.floor - 1]
        == Fork { floor: stop.floor, minute: stop.minute, parent: path.stops.get(i - 1) }
    }
  }
}
