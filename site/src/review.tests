import random
import test_tabs { BoundingBox, BrowserTab, css, open_tab }
import ./catalog { Venue }
import ./helpers { figures, is_inside, ride_to, save_night, trace_limit, win }
import ./hotel { Hotel }
import ./night { replay }
import ./plan { Plan }
import ./samples { climb, drawn_night, grand, perfect_route, quickest_hotel, slowest_hotel }

with test_tabs

// A night that takes 244 minutes, to find that the limit is 12.
fn slow_night() -> BrowserTab {
  tab = open_tab("/")
  tab.resize(1280, 800)
  ride_to(tab, [10, 20, 14, 11, 12, 13])
  expect tab.count(css(".tree")) == 0
  tab.click("Name floor 12 as the limit")
  tab
}

// Where a minute and a floor are drawn, when 256 minutes take 580 units.
fn spot(minute: Int, floor: Int) -> Text {
  "translate({22 + minute * 580 / 256} {670 - floor * 21})"
}

test "the tree has a leaf for every limit, with its time" {
  tab = slow_night()
  expect tab.texts(css(".leaf .limit")) == List.filled_by(31, limit => "limit {limit}")

  // These came from a separate search, which shares no code with the page.
  totals = [
    136, 158, 180, 202, 224, 209, 176, 198, 220, 201, 208, 187, 178, 200, 222, 197, 224, 197, 182,
    204, 226, 195, 196, 218, 184, 226, 190, 166, 188, 210, 170,
  ]
  expect tab.texts(css(".leaf .total")) == totals.map(minutes => "{minutes} min")
  expect tab.texts(css(".axis .target, .axis .dawn")) == ["target 226", "dawn 256"]
}

test "tests are drawn at their time and floor, and joined to the one before" {
  tab = slow_night()
  expect tab.attribute(css(".fork[data-floor='16']"), "transform") == spot(36, 16)
  expect tab.attribute(css(".fork[data-floor='18']"), "transform") == spot(132, 18)

  // Floor 18 follows a death on floor 22, at minute 62.
  expect tab.attribute(css(".branch.died[data-floor='18']"), "d") == "M162 208V292H321"
  expect tab.attribute(css(".leaf[data-limit='20'] .branch.died"), "d") == "M463 229V250H534"
  expect tab.attribute(css(".axis .target path"), "d") == "M534 8V684"
}

test "the player's route is drawn on the same scales" {
  tab = slow_night()
  expect tab.texts(css(".stop")) == ["10", "20", "14", "11", "12", "13"]
  expect tab.attribute(css(".stop[data-floor='14']"), "transform") == spot(124, 14)
  expect (tab.attribute(css(".your-line"), "d") else "").ends_with("V418H574")
}

test "a route that ends with a live card stops on that floor" {
  tab = open_tab("/")
  tab.resize(1280, 800)
  ride_to(tab, [16])
  tab.click("Guess 23")
  tab.click("Guess anyway")
  expect tab.attribute(css(".your-line"), "d") == "M22 334H103M103 334V334H103"
}

test "a perfect night lies along the tree" {
  tab = open_tab("/")
  win(tab, perfect_route, 20)
  expect tab.attribute(css(".your-line"), "d") == tab.attribute(css(".trace"), "d")
}

test "any limit's route can be traced" {
  tab = slow_night()
  expect tab.texts(css(".leaf.traced .limit")) == ["limit 12"]
  trace_limit(tab, 16)
  expect tab.texts(css(".steps li")) == ["16 ✓", "22 ✕", "18 ✕", "17 ✕", "224 min"]
  expect tab.texts(css(".fork.traced")) == ["16", "17", "18", "22"]
  tab.click(css(".leaf[data-limit='20']"))
  expect tab.texts(css(".steps li")).last() == "226 min"
}

test "a night that ends before any trip still has a tree" {
  tab = open_tab("/")
  tab.click("Guess 15")
  tab.click("Guess anyway")
  expect tab.count(css(".fork")) == 30 and tab.count(css(".stop")) == 0
  expect tab.is_visible("You never left the desk, so there's no route to compare.")
}

fn column(tab: BrowserTab, field: Str) -> List<Text> {
  tab.texts(css(".trip-log [data-field='{field}']"))
}

test "the log says what each trip took, and what it lost" {
  tab = slow_night()
  expect column(tab, "tested") == ["10 ✓", "20 ✕", "14 ✕", "11 ✓", "12 ✓", "13 ✕"]
  expect column(tab, "minutes") == ["30 min", "60 min", "58 min", "31 min", "21 min", "44 min"]
  expect column(tab, "best") == ["16", "19", "14", "11", "12", "13"]
  expect column(tab, "lost") == ["16 min", "2 min", "–", "–", "–", "–"]
  expect tab.texts(css(".lesson h3")) == ["Trip 1: why floor 16?"]
  expect tab.has_text(css(".moral"), "Floor 10 lost you 16 minutes. The hotel spared the card")
  tab.click("Trip 2")
  expect tab.has_text(css(".moral"), "Floor 20 lost you 2 minutes. The hotel killed the card")
  expect tab.attribute(css(".options .you"), "transform") == "translate(238 0)"
  expect tab.attribute(css(".options .best"), "transform") == "translate(220 0)"
}

test "the chart shows both endings of every floor that a trip could have tested" {
  tab = slow_night()
  tab.click("Trip 3")
  expect tab.has_text(css(".moral"), "You chose well.")
  expect tab.texts(css(".option .floor")) == ["11", "12", "13", "14", "15", "16", "17", "18", "19"]

  // The chart runs from minute 364 at 34 down to minute 129 at 194. Floor 14 ends at 238 or 244.
  expect tab.attribute(css(".option[data-floor='14'] .survived"), "cy") == "119"
  expect tab.attribute(css(".option[data-floor='14'] .died"), "cy") == "115"
  expect tab.attribute(css(".options .target path"), "d") == "M66 127H440"
  expect tab.count(css(".survived.picked")) == 3 and tab.count(css(".died.picked")) == 6
}

test "a night without cards opens at the trip that lost the last one" {
  tab = open_tab("/")
  ride_to(tab, [30, 29, 5])
  expect column(tab, "lost").last() == "the night"
  expect tab.texts(css(".lesson h3")) == ["Trip 3: why floor 1?"]
  expect tab.count(css(".option .stranded")) == 27
}

test "the tree stays still while routes of different lengths are traced" {
  tab = open_tab("/")
  tab.click("Hotels")
  tab.type("Cards", "1")
  tab.click("Start this night")
  ride_to(tab, [9])
  short = tab.bounding_box(css(".tracer")).height
  trace_limit(tab, 30)
  expect tab.count(css(".steps li")) == 31 and tab.bounding_box(css(".tracer")).height == short
}

test "the most extreme hotels can be won, and their reviews are drawn whole" {
  set_time_limit(3m)

  // Each row is a hotel, a best route, its limit and the target, which came from a separate search.
  nights: List<(Hotel, List<Int>, Text, Int)> = [
    (quickest_hotel(4, 1), [1, 2, 3, 4], "floor 3", 4),
    (quickest_hotel(4, 4), [3, 2, 1], "the lobby", 3),
    (quickest_hotel(40, 1), climb(40), "floor 39", 40),
    (quickest_hotel(40, 4), [10, 25, 17, 13, 11, 12], "floor 11", 6),
    (slowest_hotel(4, 1), [1, 2, 3, 4], "floor 3", 324),
    (slowest_hotel(4, 4), [2, 3, 4], "floor 3", 264),
    (slowest_hotel(40, 1), climb(40), "floor 39", 2700),
    (slowest_hotel(40, 4), [22, 29, 24, 25, 26, 27, 28], "floor 27", 882),
  ]

  tab = open_tab("/")
  for (hotel, route, limit, target) in nights {
    save_night(tab, hotel, route)
    tab.click("Name {limit} as the limit")
    expect figures(tab) == ["{target} min", "{target} min", "{target + 30} min"]
    expect tab.texts(css(".verdict h2")) == ["A perfect night"]
    expect tab.count(css(".story")) == hotel.floors and tab.count(css(".fork")) == hotel.floors
    expect tab.count(css(".leaf")) == hotel.floors + 1 and tab.count(css(".option")) == hotel.floors
    expect tab.texts(css(".axis .target")) == ["target {target}"]
    expect tab.texts(css(".stop")) == route.map(floor => "{floor}")
    expect tab.attribute(css(".your-line"), "d") == tab.attribute(css(".trace"), "d")
  }
}

test "a night that's lost in an extreme hotel is reviewed too" {
  set_time_limit(2m)
  tab = open_tab("/")
  save_night(tab, quickest_hotel(40, 1), [40])
  expect column(tab, "lost") == ["the night"] and tab.count(css(".option .stranded")) == 39

  // Three of the longest trips there are run past the dawn, at 912, so the tree makes room.
  tab.resize(1280, 800)
  save_night(tab, slowest_hotel(40, 4), [40, 39, 38])
  expect column(tab, "minutes") == ["360 min", "354 min", "348 min"]
  expect (tab.attribute(css(".your-line"), "d") else "").ends_with("H602")
}

test "any finished night in any hotel is reviewed whole" {
  set_time_limit(3m)
  var rng = random.new(each(0..4))
  tab = open_tab("/")
  for _ in 0..10 {
    played = drawn_night(edit rng)
    hotel = played.plan.hotel
    route = played.trips.map(trip => Int(trip.floor))
    save_night(tab, hotel, route, named: played.position.lowest)
    expect tab.count(css(".verdict h2")) == 1 and tab.count(css(".fork")) == hotel.floors
    expect tab.texts(css(".stop")) == route.map(floor => "{floor}")

    // The longest branch is the target, and the log's trips add up to the time spent.
    expect minutes_in(tab.texts(css(".leaf .total"))).max() == minutes_in(figures(tab))[1]
    expect minutes_in(column(tab, "minutes")).sum() == minutes_in(figures(tab))[0]

    index = rng.below(route.size)
    tab.click("Trip {index + 1}")
    from = played.trips[index].from
    expect tab.count(css(".option")) == from.highest - from.lowest
  }
}

fn minutes_in(texts: [Text]) -> List<Int> {
  texts.map(text => text.strip_suffix(" min")?.to_int() else panic("it's in minutes"))
}

test "the review starts afresh when another tab's night took just as long" {
  tab = open_tab("/")
  save_night(tab, Venue.interview.hotel(), [1, 2], named: 5)
  trace_limit(tab, 35)
  tab.click("Trip 2")

  hotel = Hotel { floors: 10, cards: 2, per_floor: 0, per_trip: 60, per_return: 0 }
  save_night(tab, hotel, [1], named: 5)
  expect tab.texts(css(".lesson h3")) == ["Trip 1: why floor 4?"]
  expect tab.texts(css(".leaf.traced .limit")) == ["limit 1"]
}

test "whichever night came before, a review opens as it would after a reload" {
  set_time_limit(3m)

  // These all take an hour. Each differs from the one before in its hotel, its route or both.
  var nights = List<(Hotel, List<Int>)>()
  for floors in [40, 6] {
    for route in [[1, 2, 3][..], [1, 2][..], [2, 3][..], [1][..]] {
      hotel = Hotel { floors, cards: 2, per_floor: 0, per_trip: 60 / route.size, per_return: 0 }
      nights.push((hotel, copy route))
    }
  }

  tab = open_tab("/")
  for (hotel, route) in nights {
    save_night(tab, hotel, route, named: 4)
    expect figures(tab)[0] == "60 min"
    shown = tab.screen()
    tab.reload()
    expect shown == tab.screen()

    trace_limit(tab, hotel.floors)
    tab.click("Trip {route.size}")
  }
}

test "a phone shows the whole of what a trip lost, and the tree's last time" {
  tab = open_tab("/")
  tab.resize(360, 740)
  save_night(tab, grand, [30, 29, 5])
  is_cut_off = tab.overflows_horizontally(css(".trip-log td"))
  is_covered =
    tab.bounding_box(css(".axis text", text: "240 min")).overlaps(tab.bounding_box("Zoom in"))
  expect (is_cut_off, is_covered) == (false, false)
}

test "no figure in the review is cut off, covered or run into another" {
  set_time_limit(3m)
  width = each(320, 360, 414, 700, 1001, 1280)

  // These have the widest figures in each column, and the most crowded axes.
  nights: List<(Hotel, List<Int>)> = [
    (grand, [30, 29, 5]),
    (Venue.ministry.hotel(), [30, 29, 5]),
    (slowest_hotel(40, 2), [40, 39]),
    (slowest_hotel(31, 1), [1, 3]),
    (slowest_hotel(40, 1), climb(20) + [40]),
    (quickest_hotel(4, 1), [4]),
  ]

  tab = open_tab("/")
  tab.resize(width, 800)
  for (hotel, route) in nights {
    save_night(tab, hotel, route)
    expect not tab.overflows_horizontally(css("html, .trip-log, .trip-log :is(th, td)"))

    boxes = tab.bounding_boxes(css(".axis text, .leaf text, .strategy button"))
    for i, box in boxes {
      spaced = BoundingBox { ..box, x: box.x - 2.0, width: box.width + 4.0 }
      expect not boxes[..i].any(other => other.overlaps(spaced))
    }
  }
}

// Whether the traced route's total is whole, without scrolling the route or the page sideways.
fn shows_total(tab: BrowserTab, total: Str) -> Bool {
  is_inside(tab.bounding_box(css(".steps li", text: total)), tab.bounding_box(css(".steps")))
    and not tab.overflows_horizontally(css("html, .steps li"))
}

test "a phone shows the total of a perfect night's route" {
  tab = open_tab("/")
  tab.resize(390, 800)
  save_night(tab, grand, perfect_route, named: 20)
  expect shows_total(tab, "226 min")
}

test "however long the traced route is, its total is in view and the tree stays still" {
  set_time_limit(3m)
  width = each(320, 390, 700, 1001, 1366)
  tab = open_tab("/")
  tab.resize(width, 800)
  save_night(tab, slowest_hotel(40, 1), [1, 2, 9])
  below_heading = tab.bounding_box(css(".tree")).y - tab.bounding_box(css(".strategy h2")).y
  for limit in [0, 1, 2, 3, 4, 5, 6, 8, 12, 20, 39, 40] {
    trace_limit(tab, limit)

    // The card climbs a floor at a time, and is carried down unless it survives on the roof.
    total = if limit == 40 { 63 * 40 } else { 66 * (limit + 1) + 60 }
    expect shows_total(tab, "{total} min")
    expect tab.bounding_box(css(".tree")).y - tab.bounding_box(css(".strategy h2")).y
      == below_heading
  }
}

// The tree's texts that one of the player's bubbles hides some of, but not all.
fn half_hidden(tab: BrowserTab) -> List<Text> {
  labels = css(".fork text, .stop text, .leaf text")
  (texts, bubbles) = (tab.texts(labels), tab.bounding_boxes(css(".stop rect")))
  var hidden = List<Text>()
  for i, box in tab.bounding_boxes(labels) {
    if bubbles.any(bubble => bubble.overlaps(box) and not is_inside(box, bubble)) {
      hidden.push(texts[i])
    }
  }

  hidden
}

test "the player's bubbles leave the tree's numbers whole at floors 5 and 29" {
  width = each(390, 1366)
  tab = open_tab("/")
  tab.resize(width, 800)
  save_night(tab, grand, [30, 29, 5])
  expect half_hidden(tab) == [] and tab.texts(css(".stop")) == ["30", "29", "5"]
  for floor in [5, 29] {
    number = tab.bounding_box(css(".fork[data-floor='{floor}'] text"))
    expect not number.overlaps(tab.bounding_box(css(".stop[data-floor='{floor}'] rect")))
  }
}

// If the route doesn't end the night, the lowest limit that's left is named.
fn save_finished_night(tab: BrowserTab, hotel: Hotel, route: [Int]) {
  played = replay(Frozen.of(Plan(hotel)), route.map(floor => Floor(floor)))
  save_night(tab, hotel, route, named: played.position.lowest)
}

test "in any night, no bubble of the player's hides part of a number or a label" {
  set_time_limit(3m)
  width = each(390, 1366)

  // These crowd the drawing's left edge, its right edge, and the labels beyond that.
  var nights: List<(Hotel, List<Int>)> = [
    (slowest_hotel(40, 1), [2]),
    (slowest_hotel(40, 1), climb(38) + [40]),
    (grand, [30, 29, 1, 2, 3, 4]),
  ]

  var rng = random.new(width)
  for _ in 0..12 {
    played = drawn_night(edit rng)
    nights.push((played.plan.hotel, played.trips.map(trip => Int(trip.floor))))
  }

  tab = open_tab("/")
  tab.resize(width, 800)
  for (hotel, route) in nights {
    save_finished_night(tab, hotel, route)
    expect half_hidden(tab) == []

    // Nor is a number pushed off the drawing, or a bubble of the tree's onto the labels.
    (tree, label) = (tab.bounding_box(css(".tree")), tab.bounding_boxes(css(".leaf .limit"))[0])
    for box in tab.bounding_boxes(css(".fork rect")) {
      expect tree.x <= box.x + 1.0 and box.x + box.width <= label.x
    }
  }
}

test "a long night's chart keeps the target's label apart from the dawn's" {
  width = each(390, 1366)
  tab = open_tab("/")
  tab.resize(width, 800)
  save_night(tab, slowest_hotel(40, 1), [1, 2, 9])
  expect tab.texts(css(".lesson h3")) == ["Trip 3: why floor 3?"]
  target = tab.bounding_box(css(".options text", text: "target 2700"))
  expect not target.overlaps(tab.bounding_box(css(".options text", text: "dawn 2730")))
}

test "on any trip's chart, the target and dawn are whole, in order and clear of all other text" {
  set_time_limit(3m)
  width = each(320, 1366)

  // These put the two lines together at the chart's top and at its foot, and then far apart.
  var nights: List<(Hotel, List<Int>)> = [
    (slowest_hotel(40, 1), [1, 2, 9]),
    (slowest_hotel(40, 2), [40, 39]),
    (slowest_hotel(20, 2), [20, 19]),
    (quickest_hotel(4, 1), [4]),
  ]

  var rng = random.new(width)
  for _ in 0..8 {
    played = drawn_night(edit rng)
    nights.push((played.plan.hotel, played.trips.map(trip => Int(trip.floor))))
  }

  tab = open_tab("/")
  tab.resize(width, 800)
  for (hotel, route) in nights {
    save_finished_night(tab, hotel, route)
    for number in [1, route.size] {
      tab.click("Trip {number}")
      target = tab.bounding_box(css(".options .target text"))
      dawn = tab.bounding_box(css(".options .dawn text"))
      expect dawn.y + dawn.height <= target.y

      others = tab.bounding_boxes(css(".option text, .options :is(.best, .you) text"))
      for label in [target, dawn] {
        expect is_inside(label, tab.bounding_box(css(".options")))
        expect not others.any(other => other.overlaps(label))
      }
    }
  }
}
