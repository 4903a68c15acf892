// The review as a whole. Its tree, log and chart each have tests of their own.
import random
import test_tabs { BoundingBox, css, open_tab }
import ./catalog { Venue }
import ./helpers { figures, log_column, save_night, trace_limit }
import ./hotel { Hotel }
import ./samples { climb, drawn_night, grand, quickest_hotel, slowest_hotel }

with test_tabs

test "a night that ends before any trip still has a tree" {
  tab = open_tab("/")
  tab.click("Guess 15")
  tab.click("Guess anyway")
  expect tab.count(css(".fork")) == 30 and tab.count(css(".stop")) == 0
  expect tab.is_visible("You never left the desk, so there's no route to compare.")
}

test "the most extreme hotels can be won, and their reviews are drawn whole" {
  set_time_limit(3m)

  // Each row is a hotel, a best route, its limit and the target, which came from a separate search.
  nights: List<(Hotel, List<Int>, Text, Int)> = [
    (quickest_hotel(4, 1), [1, 2, 3, 4], "floor 3", 4),
    (quickest_hotel(4, 4), [3, 2, 1], "the lobby", 3),
    (quickest_hotel(40, 1), climb(40), "floor 39", 40),
    (quickest_hotel(40, 4), [10, 25, 17, 13, 11, 12], "floor 11", 6),
    (slowest_hotel(4, 1), [1, 2, 3, 4], "floor 3", 324),
    (slowest_hotel(4, 4), [2, 3, 4], "floor 3", 264),
    (slowest_hotel(40, 1), climb(40), "floor 39", 2700),
    (slowest_hotel(40, 4), [22, 29, 24, 25, 26, 27, 28], "floor 27", 882),
  ]

  tab = open_tab("/")
  for (hotel, route, limit, target) in nights {
    save_night(tab, hotel, route)
    tab.click("Name {limit} as the limit")
    expect figures(tab) == ["{target} min", "{target} min", "{target + 30} min"]
    expect tab.texts(css(".verdict h2")) == ["A perfect night"]
    expect tab.count(css(".story")) == hotel.floors and tab.count(css(".fork")) == hotel.floors
    expect tab.count(css(".leaf")) == hotel.floors + 1 and tab.count(css(".option")) == hotel.floors
    expect tab.texts(css(".axis .target")) == ["target {target}"]
    expect tab.texts(css(".stop")) == route.map(floor => "{floor}")
    expect tab.attribute(css(".your-line"), "d") == tab.attribute(css(".trace"), "d")
  }
}

test "a night that's lost in an extreme hotel is reviewed too" {
  set_time_limit(2m)
  tab = open_tab("/")
  save_night(tab, quickest_hotel(40, 1), [40])
  expect log_column(tab, "lost") == ["the night"] and tab.count(css(".option .stranded")) == 39

  // Three of the longest trips there are run past the dawn, at 912, so the tree makes room.
  tab.resize(1280, 800)
  save_night(tab, slowest_hotel(40, 4), [40, 39, 38])
  expect log_column(tab, "minutes") == ["360 min", "354 min", "348 min"]
  expect (tab.attribute(css(".your-line"), "d") else "").ends_with("H602")
}

test "any finished night in any hotel is reviewed whole" {
  set_time_limit(3m)
  var rng = random.new(each(0..4))
  tab = open_tab("/")
  for _ in 0..10 {
    played = drawn_night(edit rng)
    hotel = played.plan.hotel
    route = played.trips.map(trip => Int(trip.floor))
    save_night(tab, hotel, route, named: played.position.lowest)
    expect tab.count(css(".verdict h2")) == 1 and tab.count(css(".fork")) == hotel.floors
    expect tab.texts(css(".stop")) == route.map(floor => "{floor}")

    // The longest branch is the target, and the log's trips add up to the time spent.
    expect minutes_in(tab.texts(css(".leaf .total"))).max() == minutes_in(figures(tab))[1]
    expect minutes_in(log_column(tab, "minutes")).sum() == minutes_in(figures(tab))[0]

    index = rng.below(route.size)
    tab.click("Trip {index + 1}")
    from = played.trips[index].from
    expect tab.count(css(".option")) == from.highest - from.lowest
  }
}

fn minutes_in(texts: [Text]) -> List<Int> {
  texts.map(text => text.strip_suffix(" min")?.to_int() else panic("it's in minutes"))
}

test "the review starts afresh when another tab's night took just as long" {
  tab = open_tab("/")
  save_night(tab, Venue.interview.hotel(), [1, 2], named: 5)
  trace_limit(tab, 35)
  tab.click("Trip 2")

  hotel = Hotel { floors: 10, cards: 2, per_floor: 0, per_trip: 60, per_return: 0 }
  save_night(tab, hotel, [1], named: 5)
  expect tab.texts(css(".lesson h3")) == ["Trip 1: why floor 4?"]
  expect tab.texts(css(".leaf.traced .limit")) == ["limit 1"]
}

test "whichever night came before, a review opens as it would after a reload" {
  set_time_limit(3m)

  // These all take an hour. Each differs from the one before in its hotel, its route or both.
  var nights = List<(Hotel, List<Int>)>()
  for floors in [40, 6] {
    for route in [[1, 2, 3][..], [1, 2][..], [2, 3][..], [1][..]] {
      hotel = Hotel { floors, cards: 2, per_floor: 0, per_trip: 60 / route.size, per_return: 0 }
      nights.push((hotel, copy route))
    }
  }

  tab = open_tab("/")
  for (hotel, route) in nights {
    save_night(tab, hotel, route, named: 4)
    expect figures(tab)[0] == "60 min"
    shown = tab.screen()
    tab.reload()
    expect shown == tab.screen()

    trace_limit(tab, hotel.floors)
    tab.click("Trip {route.size}")
  }
}

test "a phone shows the whole of what a trip lost, and the tree's last time" {
  tab = open_tab("/")
  tab.resize(360, 740)
  save_night(tab, grand, [30, 29, 5])
  is_cut_off = tab.overflows_horizontally(css(".trip-log td"))
  is_covered =
    tab.bounding_box(css(".axis text", text: "240 min")).overlaps(tab.bounding_box("Zoom in"))
  expect (is_cut_off, is_covered) == (false, false)
}

test "no figure in the review is cut off, covered or run into another" {
  set_time_limit(3m)
  width = each(320, 360, 414, 700, 1001, 1280)

  // These have the widest figures in each column, and the most crowded axes.
  nights: List<(Hotel, List<Int>)> = [
    (grand, [30, 29, 5]),
    (Venue.ministry.hotel(), [30, 29, 5]),
    (slowest_hotel(40, 2), [40, 39]),
    (slowest_hotel(31, 1), [1, 3]),
    (slowest_hotel(40, 1), climb(20) + [40]),
    (quickest_hotel(4, 1), [4]),
  ]

  tab = open_tab("/")
  tab.resize(width, 800)
  for (hotel, route) in nights {
    save_night(tab, hotel, route)
    expect not tab.overflows_horizontally(css("html, .trip-log, .trip-log :is(th, td)"))

    boxes = tab.bounding_boxes(css(".axis text, .leaf text, .strategy button"))
    for i, box in boxes {
      spaced = BoundingBox { ..box, x: box.x - 2.0, width: box.width + 4.0 }
      expect not boxes[..i].any(other => other.overlaps(spaced))
    }
  }
}
