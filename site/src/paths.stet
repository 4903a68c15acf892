// Routes as points in time and height, ready to be drawn.
import ./hotel { Floor, Hotel }
import ./night { Night, Trip }
import ./position { Outcome }
import ./strategy

// A card is tried on a floor, this many minutes into the night.
pub data Stop { key floor: Floor, minute: Int, outcome: Outcome }

// `minutes` is the whole route's time, which includes carrying down a last card that dies.
pub data Path { stops: List<Stop>, minutes: Int }

pub fn path_of(hotel: Hotel, trips: [Trip]) -> Path {
  claim never panics
  claim terminates

  var stops = List<Stop>(), minutes = 0
  for trip in trips {
    arrival = minutes + hotel.trip_minutes(trip.from.porter, trip.floor)
    stops.push(Stop { floor: trip.floor, minute: arrival, outcome: trip.outcome })
    minutes += trip.minutes
  }

  Path { stops, minutes }
}

// The best strategy's path for each limit, from 0 up. Together they make its tree.
pub fn best_paths(night: Night) -> List<Path> {
  claim never panics
  claim terminates

  hotel = night.plan.hotel
  var paths = List<Path>()
  for limit in 0..=hotel.floors { paths.push(path_of(hotel, strategy.route(night, limit))) }
  paths
}

// A test in the tree, and the test whose outcome leads to it. The first has no parent.
pub data Fork { key floor: Floor, minute: Int, parent: Stop? }

// The paths share their beginnings, and each floor is tested at just one place in the tree.
pub fn forks(paths: [Path]) -> List<Fork> {
  claim never panics
  claim terminates

  var found = Map<Int, Fork>()
  for path in paths {
    var parent: Stop? = none
    for stop in path.stops {
      found[stop.floor] = Fork { floor: stop.floor, minute: stop.minute, parent }
      parent = stop
    }
  }

  found.values().sorted_by(fork => fork.floor)
}
