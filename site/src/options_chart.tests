import test_tabs { css, open_tab }
import ./helpers { is_inside, save_finished_night, save_night, slow_night }
import ./hotel { Hotel }
import ./samples { drawn_routes, quickest_hotel, slowest_hotel }

with test_tabs

test "the chart shows both endings of every floor that a trip could have tested" {
  tab = slow_night()
  tab.click("Trip 3")
  expect tab.has_text(css(".moral"), "You chose well.")
  expect tab.texts(css(".option .floor")) == ["11", "12", "13", "14", "15", "16", "17", "18", "19"]

  // The chart runs from minute 364 at 34 down to minute 129 at 194. Floor 14 ends at 238 or 244.
  expect tab.attribute(css(".option[data-floor='14'] .survived"), "cy") == "119"
  expect tab.attribute(css(".option[data-floor='14'] .died"), "cy") == "115"
  expect tab.attribute(css(".options .target path"), "d") == "M66 127H440"
  expect tab.count(css(".survived.picked")) == 3 and tab.count(css(".died.picked")) == 6
}

test "a long night's chart keeps the target's label apart from the dawn's" {
  width = each(390, 1366)
  tab = open_tab("/")
  tab.resize(width, 800)
  save_night(tab, slowest_hotel(40, 1), [1, 2, 9])
  expect tab.texts(css(".lesson h3")) == ["Trip 3: why floor 3?"]
  target = tab.bounding_box(css(".options text", text: "target 2700"))
  expect not target.overlaps(tab.bounding_box(css(".options text", text: "dawn 2730")))
}

test "on any trip's chart, the target and dawn are whole, in order and clear of all other text" {
  set_time_limit(3m)
  width = each(320, 1366)

  // These put the two lines together at the chart's top and at its foot, and then far apart.
  var nights: List<(Hotel, List<Int>)> = [
    (slowest_hotel(40, 1), [1, 2, 9]),
    (slowest_hotel(40, 2), [40, 39]),
    (slowest_hotel(20, 2), [20, 19]),
    (quickest_hotel(4, 1), [4]),
  ]

  nights.append(drawn_routes(width, 8))

  tab = open_tab("/")
  tab.resize(width, 800)
  for (hotel, route) in nights {
    save_finished_night(tab, hotel, route)
    for number in [1, route.size] {
      tab.click("Trip {number}")
      target = tab.bounding_box(css(".options .target text"))
      dawn = tab.bounding_box(css(".options .dawn text"))
      expect dawn.y + dawn.height <= target.y

      others = tab.bounding_boxes(css(".option text, .options :is(.best, .you) text"))
      for label in [target, dawn] {
        expect is_inside(label, tab.bounding_box(css(".options")))
        expect not others.any(other => other.overlaps(label))
      }
    }
  }
}
