import test_tabs { BoundingBox, css, open_tab }
import ./helpers { figures, is_inside, save_night }
import ./hotel { Hotel }
import ./samples { climb, drawn_routes, grand, perfect_route, slowest_hotel }

with test_tabs

test "the timeline cuts no number in a long night, and shows them all in a short one" {
  tab = open_tab("/")
  tab.resize(1280, 800)
  save_night(tab, slowest_hotel(40, 1), climb(12))
  expect figures(tab)[0] == "756 min" and tab.count(css(".piece")) == 12
  expect not tab.overflows_horizontally(css(".piece"))

  save_night(tab, grand, perfect_route)
  expect tab.texts(css(".piece")) == ["16", "22", "18", "19", "20", "21"]
}

test "in any night, a piece shows its whole number with space around it, or has no room for one" {
  set_time_limit(3m)
  width = each(800, 1280)

  // These have the thinnest pieces, and last trips that run past dawn by more and more.
  var nights: List<(Hotel, List<Int>)> = [
    (slowest_hotel(40, 1), climb(12)), (slowest_hotel(40, 1), climb(40)),
  ]
  for last in [5, 15, 28] { nights.push((grand, [30, 29, 1, 2, 3, last])) }

  nights.append(drawn_routes(width, 12))

  tab = open_tab("/")
  tab.resize(width, 800)
  tab.set_reduced_motion(true)
  for (hotel, route) in nights {
    save_night(tab, hotel, route)
    (bar, pieces) = (tab.bounding_box(css(".timeline")), tab.bounding_boxes(css(".piece")))
    expect pieces.size == route.size
    for i, floor in route {
      digits = css(".piece .digits", text: "{floor}")
      if tab.is_visible(digits) {
        box = tab.bounding_box(digits)
        spaced = BoundingBox { ..box, x: box.x - 2.0, width: box.width + 4.0 }
        expect is_inside(spaced, pieces[i]) and is_inside(spaced, bar)
      } else {
        expect min(pieces[i].width, bar.x + bar.width - pieces[i].x) < 28.0
      }
    }
  }
}
