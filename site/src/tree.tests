import test_tabs { BrowserTab, css, open_tab }
import ./helpers { is_inside, ride_to, save_finished_night, save_night, slow_night, win }
import ./hotel { Hotel }
import ./samples { climb, drawn_routes, grand, perfect_route, slowest_hotel }

with test_tabs

// Where a minute and a floor are drawn, when 256 minutes take 580 units.
fn spot(minute: Int, floor: Int) -> Text {
  "translate({22 + minute * 580 / 256} {670 - floor * 21})"
}

test "the tree has a leaf for every limit, with its time" {
  tab = slow_night()
  expect tab.texts(css(".leaf .limit")) == List.filled_by(31, limit => "limit {limit}")

  // These came from a separate search, which shares no code with the page.
  totals = [
    136, 158, 180, 202, 224, 209, 176, 198, 220, 201, 208, 187, 178, 200, 222, 197, 224, 197, 182,
    204, 226, 195, 196, 218, 184, 226, 190, 166, 188, 210, 170,
  ]
  expect tab.texts(css(".leaf .total")) == totals.map(minutes => "{minutes} min")
  expect tab.texts(css(".axis .target, .axis .dawn")) == ["target 226", "dawn 256"]
}

test "tests are drawn at their time and floor, and joined to the one before" {
  tab = slow_night()
  expect tab.attribute(css(".fork[data-floor='16']"), "transform") == spot(36, 16)
  expect tab.attribute(css(".fork[data-floor='18']"), "transform") == spot(132, 18)

  // Floor 18 follows a death on floor 22, at minute 62.
  expect tab.attribute(css(".branch.died[data-floor='18']"), "d") == "M162 208V292H321"
  expect tab.attribute(css(".leaf[data-limit='20'] .branch.died"), "d") == "M463 229V250H534"
  expect tab.attribute(css(".axis .target path"), "d") == "M534 8V684"
}

test "the player's route is drawn on the same scales" {
  tab = slow_night()
  expect tab.texts(css(".stop")) == ["10", "20", "14", "11", "12", "13"]
  expect tab.attribute(css(".stop[data-floor='14']"), "transform") == spot(124, 14)
  expect (tab.attribute(css(".your-line"), "d") else "").ends_with("V418H574")
}

test "a route that ends with a live card stops on that floor" {
  tab = open_tab("/")
  tab.resize(1280, 800)
  ride_to(tab, [16])
  tab.click("Guess 23")
  tab.click("Guess anyway")
  expect tab.attribute(css(".your-line"), "d") == "M22 334H103M103 334V334H103"
}

test "a perfect night lies along the tree" {
  tab = open_tab("/")
  win(tab, perfect_route, 20)
  expect tab.attribute(css(".your-line"), "d") == tab.attribute(css(".trace"), "d")
}

// The tree's texts that one of the player's bubbles hides some of, but not all.
fn half_hidden(tab: BrowserTab) -> List<Text> {
  labels = css(".fork text, .stop text, .leaf text")
  (texts, bubbles) = (tab.texts(labels), tab.bounding_boxes(css(".stop rect")))
  var hidden = List<Text>()
  for i, box in tab.bounding_boxes(labels) {
    if bubbles.any(bubble => bubble.overlaps(box) and not is_inside(box, bubble)) {
      hidden.push(texts[i])
    }
  }

  hidden
}

test "the player's bubbles leave the tree's numbers whole at floors 5 and 29" {
  width = each(390, 1366)
  tab = open_tab("/")
  tab.resize(width, 800)
  save_night(tab, grand, [30, 29, 5])
  expect half_hidden(tab) == [] and tab.texts(css(".stop")) == ["30", "29", "5"]
  for floor in [5, 29] {
    number = tab.bounding_box(css(".fork[data-floor='{floor}'] text"))
    expect not number.overlaps(tab.bounding_box(css(".stop[data-floor='{floor}'] rect")))
  }
}

test "in any night, no bubble of the player's hides part of a number or a label" {
  set_time_limit(3m)
  width = each(390, 1366)

  // These crowd the drawing's left edge, its right edge, and the labels beyond that.
  var nights: List<(Hotel, List<Int>)> = [
    (slowest_hotel(40, 1), [2]),
    (slowest_hotel(40, 1), climb(38) + [40]),
    (grand, [30, 29, 1, 2, 3, 4]),
  ]

  nights.append(drawn_routes(width, 12))

  tab = open_tab("/")
  tab.resize(width, 800)
  for (hotel, route) in nights {
    save_finished_night(tab, hotel, route)
    expect half_hidden(tab) == []

    // Nor is a number pushed off the drawing, or a bubble of the tree's onto the labels.
    (tree, label) = (tab.bounding_box(css(".tree")), tab.bounding_boxes(css(".leaf .limit"))[0])
    for box in tab.bounding_boxes(css(".fork rect")) {
      expect tree.x <= box.x + 1.0 and box.x + box.width <= label.x
    }
  }
}
