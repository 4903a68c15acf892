import test_tabs { BoundingBox, BrowserTab, css, open_tab }
import ./helpers { figures, is_inside, save_night }
import ./hotel { Hotel }
import ./samples { climb, drawn_routes, grand, perfect_route, slowest_hotel }

with test_tabs

test "six o'clock a day before dawn isn't shown as dawn" {
  tab = open_tab("/")

  // Dawn is 25 hours away, and each trip takes one.
  hotel = Hotel { floors: 24, cards: 1, per_floor: 0, per_trip: 60, per_return: 30 }
  save_night(tab, hotel, [1])
  expect tab.texts(css(".when p")) == ["6:00 am", "A day or more to go", "Your own hotel"]
  save_night(tab, hotel, [1, 2])
  expect tab.texts(css(".when p")) == ["7:00 am", "Your own hotel"]
}

test "the clock tells how long is left, all through the longest nights" {
  set_time_limit(2m)
  (per_trip, per_floor) = each((60, 3), (60, 0), (36, 0))
  hotel = Hotel { floors: 40, cards: 1, per_floor, per_trip, per_return: 60 }
  tab = open_tab("/")
  for trips in 0..40 {
    save_night(tab, hotel, climb(trips))
    left = (40 - trips) * (per_trip + per_floor) + 40 * per_floor + 60 + 30
    expect minutes_to_dawn(tab) == left
  }
}

// What a player would work out from the clock: the time until it next shows six in the morning, and
// a day more if it says so.
fn minutes_to_dawn(tab: BrowserTab) -> Int {
  [hour, minute, half] = tab.texts(css(".clock"))[0].replace(":", " ").words().list() else {
    panic("the clock shows a time")
  }

  hours = (hour.to_int() else panic("an hour")) % 12 + if half == "pm" { 12 } else { 0 }
  now = 60 * hours + (minute.to_int() else panic("a minute"))
  days = if tab.has_text(css(".when"), "A day or more") { 1 } else { 0 }
  (6 * 60 - now).floor_mod(24 * 60) + days * 24 * 60
}

test "the timeline cuts no number in a long night, and shows them all in a short one" {
  tab = open_tab("/")
  tab.resize(1280, 800)
  save_night(tab, slowest_hotel(40, 1), climb(12))
  expect figures(tab)[0] == "756 min" and tab.count(css(".piece")) == 12
  expect not tab.overflows_horizontally(css(".piece"))

  save_night(tab, grand, perfect_route)
  expect tab.texts(css(".piece")) == ["16", "22", "18", "19", "20", "21"]
}

test "in any night, a piece shows its whole number with space around it, or has no room for one" {
  set_time_limit(3m)
  width = each(800, 1280)

  // These have the thinnest pieces, and last trips that run past dawn by more and more.
  var nights: List<(Hotel, List<Int>)> = [
    (slowest_hotel(40, 1), climb(12)), (slowest_hotel(40, 1), climb(40)),
  ]
  for last in [5, 15, 28] { nights.push((grand, [30, 29, 1, 2, 3, last])) }

  nights.append(drawn_routes(width, 12))

  tab = open_tab("/")
  tab.resize(width, 800)
  tab.set_reduced_motion(true)
  for (hotel, route) in nights {
    save_night(tab, hotel, route)
    (bar, pieces) = (tab.bounding_box(css(".timeline")), tab.bounding_boxes(css(".piece")))
    expect pieces.size == route.size
    for i, floor in route {
      digits = css(".piece .digits", text: "{floor}")
      if tab.is_visible(digits) {
        box = tab.bounding_box(digits)
        spaced = BoundingBox { ..box, x: box.x - 2.0, width: box.width + 4.0 }
        expect is_inside(spaced, pieces[i]) and is_inside(spaced, bar)
      } else {
        expect min(pieces[i].width, bar.x + bar.width - pieces[i].x) < 28.0
      }
    }
  }
}
