import test_tabs { BrowserTab, css, open_blank_tab, open_tab, wait }
import ./helpers { look_at, perfect_route, win }

with test_tabs

fn row(limit: Int) -> Text { css(".leaf[data-limit='{limit}']") }

// The traced limit, and then its route.
fn traced(tab: BrowserTab) -> List<Text> {
  tab.texts(css(".leaf.traced .limit")) + tab.texts(css(".steps li"))
}

test "a limit that's picked stays traced as the mouse crosses the tree" {
  set_time_limit(2m)
  tab = open_tab("/")
  tab.resize(1280, 800)
  look_at(tab, [10, 2, 10, 1, 5])
  tab.type("Limit to trace", "If the limit is 5")
  for limit in 7..=10 { tab.hover(row(limit)) }
  tab.hover("Cards")
  tab.type("Cards", "3")
  expect traced(tab) == ["limit 5", "5 ✓", "7 ✕", "6 ✕", "66 min"]

  tab.click(row(7))
  picked: List<Text> = ["limit 7", "5 ✓", "7 ✓", "8 ✕", "51 min"]
  expect traced(tab) == picked
  for limit in reverse 0..7 { tab.hover(row(limit)) }
  tab.click("Zoom in")
  expect traced(tab) == picked
}

// Scrolls by sliding a finger up seven rows, from the row that's this far below the top one.
fn swipe_up(tab: BrowserTab, rows_down: Int) {
  y = F64(40 + 21 * rows_down)
  tab.finger_down(css(".tree"), 200.0, y)
  top = tab.bounding_box(css(".tree")).y
  tab.finger_move(css(".tree"), 200.0, y - 147.0)
  tab.finger_up()
  wait(1s)
  expect tab.bounding_box(css(".tree")).y < top
}

test "a swipe over either tree scrolls it, and only a tap picks a limit" {
  set_time_limit(2m)
  tab = open_blank_tab()
  tab.add_touch_screen()
  tab.resize(390, 760)
  tab.visit("/")
  look_at(tab, [40, 3, 20, 1, 10])
  tab.type("Limit to trace", "If the limit is 2")
  for rows_down in [12, 20, 28] { swipe_up(tab, rows_down) }
  expect traced(tab) == ["limit 2", "22 ✕", "7 ✕", "1 ✓", "2 ✓", "3 ✕", "194 min"]
  tab.tap(row(3))
  expect traced(tab)[0] == "limit 3" and traced(tab).last() == "216 min"

  tab.click("Close")
  win(tab, perfect_route, 20)
  swipe_up(tab, 21)
  expect traced(tab)[0] == "limit 20" and traced(tab).last() == "226 min"
}
