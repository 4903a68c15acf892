// Routes as points in time and height, ready to be drawn.
import ./hotel { Floor, Hotel }
import ./night { Night, Trip }
import ./position { Outcome, opening }
import ./strategy

// A card is tried on a floor, this many minutes into the night.
pub data Stop { key floor: Floor, minute: Int, outcome: Outcome }

// `minutes` is the whole route's time, which includes carrying down a last card that dies.
pub data Path { stops: List<Stop>, minutes: Int }

pub fn path_of(hotel: Hotel, trips: [Trip]) -> Path {
  claim is_path_of(hotel, trips, result)
  claim never panics
  claim terminates

  var stops = List<Stop>(), minutes = 0
  for trip in trips {
    arrival = minutes + hotel.trip_minutes(trip.from.porter, trip.floor)
    stops.push(Stop { floor: trip.floor, minute: arrival, outcome: trip.outcome })
    minutes += trip.minutes
  }

  Path { stops, minutes }
}

// There's a stop for each trip, timed after the earlier trips and its own ride up.
pub spec fn is_path_of(hotel: Hotel, trips: [Trip], path: Path) -> Bool {
  path.minutes == trips.sum(trip => trip.minutes)
    and path.stops.size == trips.size
    and every i, trip in trips {
      ride = hotel.per_trip + hotel.per_floor * (trip.floor - trip.from.porter)
      path.stops[i].floor == trip.floor
        and path.stops[i].outcome == trip.outcome
        and path.stops[i].minute == trips[..i].sum(earlier => earlier.minutes) + ride
    }
}

// The best strategy's path for each limit, from 0 up. Together they make its tree.
pub fn best_paths(night: Night) -> List<Path> {
  claim result.size == night.plan.hotel.floors + 1
  claim every limit, path in result {
    is_path_of(night.plan.hotel, strategy.route(night, limit), path)
  }

  // No branch runs past the target.
  claim every path in result {
    path.minutes <= night.plan.target() and every stop in path.stops { stop.minute <= path.minutes }
  }

  claim never panics
  claim terminates

  hotel = night.plan.hotel
  var paths = List<Path>()
  for limit in 0..=hotel.floors { paths.push(path_of(hotel, strategy.route(night, limit))) }
  paths
}

// A test in the tree, and the test whose outcome leads to it. The first has no parent.
pub data Fork { key floor: Floor, minute: Int, parent: Stop? }

// The paths share their beginnings, and each floor is tested at just one place in the tree.
pub fn forks(paths: [Path]) -> List<Fork> {
  claim every later in 0..result.size {
    every earlier in 0..later { result[earlier].floor < result[later].floor }
  }

  claim every fork in result { is_on_a_path(paths, fork) }
  claim every path in paths {
    every stop in path.stops {
      any fork in result { fork.floor == stop.floor }
    }
  }

  claim never panics
  claim terminates

  var found = Map<Int, Fork>()
  for at, path in paths {
    invariant every floor, fork in found { fork.floor == floor and is_on_a_path(paths, fork) }

    var parent: Stop? = none
    for i, stop in path.stops {
      invariant every done in paths[..at] {
        every other in done.stops { found.has(other.floor) }
      }

      invariant every other in path.stops[..i] { found.has(other.floor) }

      prove fork_at(path, i) == Fork { floor: stop.floor, minute: stop.minute, parent }
      found[stop.floor] = Fork { floor: stop.floor, minute: stop.minute, parent }
      parent = stop
    }
  }

  found.values().sorted_by(fork => fork.floor)
}

spec fn fork_at(path: Path, i: Int) -> Fork {
  require 0 <= i < path.stops.size

  Fork { floor: path.stops[i].floor, minute: path.stops[i].minute, parent: path.stops.get(i - 1) }
}

spec fn is_on_a_path(paths: [Path], fork: Fork) -> Bool {
  any path in paths {
    any i in 0..path.stops.size { fork == fork_at(path, i) }
  }
}

// The tree has a fork for each floor of the hotel, and for no other.
pub proof fn every_floor_has_a_fork(night: Night) {
  spec tree = forks(best_paths(night))
  claim every floor in 1..=night.plan.hotel.floors {
    any fork in tree { fork.floor == floor }
  }

  claim every fork in tree { 1 <= fork.floor <= night.plan.hotel.floors }
}

// Each stop of each path is drawn at its own time, and joined to the stop before it.
pub proof fn paths_run_along_the_tree(night: Night, limit: Floor, i: Size, fork: Fork) {
  spec paths = best_paths(night)

  require limit < paths.size, i < paths[limit].stops.size
  require forks(paths).has(fork), fork.floor == paths[limit].stops[i].floor

  claim fork == fork_at(paths[limit], i)

  prove every other, path in paths {
    every j, stop in path.stops {
      if stop.floor == fork.floor { fork_at(path, j) == fork_at(paths[limit], i) }
    }
  } by {
    same_fork(
      night,
      strategy.route(night, limit),
      strategy.route(night, other),
      paths[limit],
      path,
      i,
      j,
    )
  }
}

proof fn same_fork(
  night: Night,
  a: [Trip],
  b: [Trip],
  first: Path,
  second: Path,
  i: Size,
  j: Size,
) {
  require strategy.is_route(night, a), is_path_of(night.plan.hotel, a, first), i < a.size
  require strategy.is_route(night, b), is_path_of(night.plan.hotel, b, second), j < b.size
  require a[i].floor == b[j].floor
  claim fork_at(first, i) == fork_at(second, j)

  strategy.one_place_for_each_floor(night, a, b, i, j)
}

// Some branch takes the whole of the target.
pub proof fn a_path_takes_the_target(night: Night) {
  claim any path in best_paths(night) { path.minutes == night.plan.target() }

  strategy.hardest_route_takes_the_target(night)
  limit = strategy.hardest_limit(night, opening(night.plan.hotel))
  prove best_paths(night)[limit].minutes == night.plan.target()
}

// The line that's drawn for a perfect night is the tree's own path to its limit.
pub proof fn perfect_night_is_a_path(night: Night) {
  require night.position.is_solved(), night.spent <= night.plan.target()
  claim best_paths(night)[night.position.lowest] == path_of(night.plan.hotel, night.trips)

  strategy.perfect_night_is_a_route(night)
}
