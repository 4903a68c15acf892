import random
import test_tabs { BrowserTab, css, open_blank_tab, open_tab, wait }
import ./helpers { is_inside, look_at, ride_to, save_night, slow_night, trace_limit, traced, win }
import ./hotel { Hotel }
import ./samples { grand, perfect_route, slowest_hotel, small_hotel }

with test_tabs

fn row(limit: Int) -> Text { css(".leaf[data-limit='{limit}']") }

test "any limit's route can be traced" {
  tab = slow_night()
  expect tab.texts(css(".leaf.traced .limit")) == ["limit 12"]
  trace_limit(tab, 16)
  expect tab.texts(css(".steps li")) == ["16 ✓", "22 ✕", "18 ✕", "17 ✕", "224 min"]
  expect tab.texts(css(".fork.traced")) == ["16", "17", "18", "22"]
  tab.click(css(".leaf[data-limit='20']"))
  expect tab.texts(css(".steps li")).last() == "226 min"
}

test "the tree stays still while routes of different lengths are traced" {
  tab = open_tab("/")
  tab.click("Hotels")
  tab.type("Cards", "1")
  tab.click("Start this night")
  ride_to(tab, [9])
  short = tab.bounding_box(css(".tracer")).height
  trace_limit(tab, 30)
  expect tab.count(css(".steps li")) == 31 and tab.bounding_box(css(".tracer")).height == short
}

// Whether the traced route's total is whole, without scrolling the route or the page sideways.
fn shows_total(tab: BrowserTab, total: Str) -> Bool {
  is_inside(tab.bounding_box(css(".steps li", text: total)), tab.bounding_box(css(".steps")))
    and not tab.overflows_horizontally(css("html, .steps li"))
}

test "a phone shows the total of a perfect night's route" {
  tab = open_tab("/")
  tab.resize(390, 800)
  save_night(tab, grand, perfect_route, named: 20)
  expect shows_total(tab, "226 min")
}

test "however long the traced route is, its total is in view and the tree stays still" {
  set_time_limit(3m)
  width = each(320, 390, 700, 1001, 1366)
  tab = open_tab("/")
  tab.resize(width, 800)
  save_night(tab, slowest_hotel(40, 1), [1, 2, 9])
  below_heading = tab.bounding_box(css(".tree")).y - tab.bounding_box(css(".strategy h2")).y
  for limit in [0, 1, 2, 3, 4, 5, 6, 8, 12, 20, 39, 40] {
    trace_limit(tab, limit)

    // The card climbs a floor at a time, and is carried down unless it survives on the roof.
    total = if limit == 40 { 63 * 40 } else { 66 * (limit + 1) + 60 }
    expect shows_total(tab, "{total} min")
    expect tab.bounding_box(css(".tree")).y - tab.bounding_box(css(".strategy h2")).y
      == below_heading
  }
}

test "a limit that's picked stays traced as the mouse crosses the tree" {
  set_time_limit(2m)
  tab = open_tab("/")
  tab.resize(1280, 800)
  look_at(tab, small_hotel)
  trace_limit(tab, 5)
  for limit in 7..=10 { tab.hover(row(limit)) }
  tab.hover("Cards")
  tab.type("Cards", "3")
  expect traced(tab) == ["limit 5", "5 ✓", "7 ✕", "6 ✕", "66 min"]

  tab.click(row(7))
  picked: List<Text> = ["limit 7", "5 ✓", "7 ✓", "8 ✕", "51 min"]
  expect traced(tab) == picked
  for limit in reverse 0..7 { tab.hover(row(limit)) }
  tab.click("Zoom in")
  expect traced(tab) == picked
}

// Scrolls by sliding a finger up seven rows, from the row that's this far below the top one.
fn swipe_up(tab: BrowserTab, rows_down: Int) {
  y = F64(40 + 21 * rows_down)
  tab.finger_down(css(".tree"), 200.0, y)
  top = tab.bounding_box(css(".tree")).y
  tab.finger_move(css(".tree"), 200.0, y - 147.0)
  tab.finger_up()
  wait(1s)
  expect tab.bounding_box(css(".tree")).y < top
}

test "a swipe over either tree scrolls it, and only a tap picks a limit" {
  set_time_limit(2m)
  tab = open_blank_tab()
  tab.add_touch_screen()
  tab.resize(390, 760)
  tab.visit("/")
  look_at(tab, Hotel { ..grand, floors: 40 })
  trace_limit(tab, 2)
  for rows_down in [12, 20, 28] { swipe_up(tab, rows_down) }
  expect traced(tab) == ["limit 2", "22 ✕", "7 ✕", "1 ✓", "2 ✓", "3 ✕", "194 min"]
  tab.tap(row(3))
  expect traced(tab)[0] == "limit 3" and traced(tab).last() == "216 min"

  tab.click("Close")
  win(tab, perfect_route, 20)
  swipe_up(tab, 21)
  expect traced(tab)[0] == "limit 20" and traced(tab).last() == "226 min"
}

type Gesture =
  | list
  | click
  | tap
  | point
  | right_click
  | wheel
  | drag_along
  | drag_across
  | slide_along
  | slide_across
  | broken_touch
  | pinch
  | double_click
  | double_tap
  | zoom_key

const frame: Text = css(".zoomable-frame")

// Makes a gesture at a point of the frame, however the tree is zoomed. The list picks `limit`.
fn make(tab: BrowserTab, gesture: Gesture, x: F64, y: F64, limit: Int) {
  tab.point_at(frame, x, y)
  match gesture {
    :list => trace_limit(tab, limit)
    :click => press_mouse(tab)
    :tap => touch(tab, x, y)
    :point => tab.point_at(frame, x, y + 40.0)
    :right_click => tab.right_click(frame)
    :wheel => tab.scroll_by(frame, 0.0, 40.0)
    :drag_along | :drag_across => {
      tab.pointer_down()
      tab.point_at(frame, x + 60.0, if gesture == :drag_along { y } else { y + 40.0 })
      tab.pointer_up()
    }
    :slide_along | :slide_across => {
      tab.finger_down(frame, x, y)
      tab.finger_move(frame, x + 30.0, if gesture == :slide_along { y } else { y + 60.0 })
      tab.finger_up()
    }
    :broken_touch => {
      tab.finger_down(frame, x, y)
      tab.cancel_touch()
    }
    :pinch => {
      tab.finger_down(frame, x, y)
      tab.finger_down(frame, x + 60.0, y, finger: 2)
      tab.finger_move(frame, x + 120.0, y, finger: 2)
      for finger in [2, 1] { tab.finger_up(finger: finger) }
    }
    :double_click => tab.double_click(frame)
    :double_tap => for _ in 0..2 { touch(tab, x, y) }
    :zoom_key => tab.press_in(frame, ["+", "-", "0", "down"][limit % 4])
  }

  wait(1s)
}

fn press_mouse(tab: BrowserTab) {
  tab.pointer_down()
  tab.pointer_up()
}

fn touch(tab: BrowserTab, x: F64, y: F64) {
  tab.finger_down(frame, x, y)
  tab.finger_up()
}

// The limits whose rows have their middles well inside the frame, and how far down it those are.
fn rows_in_reach(tab: BrowserTab) -> List<(Int, F64)> {
  outer = tab.bounding_box(frame)
  var rows = List<(Int, F64)>()
  for limit, lane in tab.bounding_boxes(css(".lane")) {
    y = lane.y + lane.height / 2.0 - outer.y
    if 10.0 < y < outer.height - 50.0 { rows.push((limit, y)) }
  }

  rows
}

test "in either tree, zoomed or not, only the list, a click or a tap changes the traced limit" {
  set_time_limit(3m)
  (is_review, seed) = (each(false, true), each(0..2))
  tab = open_tab("/")
  tab.resize(1280, 900)
  if is_review { save_night(tab, small_hotel, [], named: 0) } else { look_at(tab, small_hotel) }

  var rng = random.new(seed + if is_review { 2 } else { 0 }), picked = 0
  var gestures = List<Gesture>()
  for _ in 0..2 { gestures.extend(Gesture.all) }
  rng.shuffle(edit gestures)
  for gesture in gestures {
    if rng.below(3) == 0 { tab.press_in(frame, "0") }
    rows = rows_in_reach(tab).filter(((limit, _)) => limit != picked)
    (limit, y) = rows[rng.below(rows.size)]
    make(tab, gesture, F64(50 + rng.below(400)), y, limit)
    if gesture is :list | :click | :tap { picked = limit }
    expect "{traced(tab)[0]} after {gesture.name}" == "limit {picked} after {gesture.name}"
  }
}

test "two clicks or taps zoom if they're close together, and otherwise pick" {
  set_time_limit(3m)
  is_touch = each(false, true)
  tab = open_tab("/")
  look_at(tab, small_hotel)
  whole = tab.bounding_box(css(".tree")).width
  pairs = [
    (0ms, 0.0, true),
    (250ms, 0.0, true),
    (0ms, 12.0, true),
    (450ms, 0.0, false),
    (0ms, 35.0, false),
  ]

  for (pause, distance, zooms) in pairs {
    trace_limit(tab, 0)
    tab.press_in(frame, "0")
    wait(1s)
    (limit, y) = rows_in_reach(tab)[7]
    for x in [200.0, 200.0 + distance] {
      tab.point_at(frame, x, y)
      if is_touch { touch(tab, x, y) } else { press_mouse(tab) }
      wait(pause)
    }

    wait(1s)
    expect (tab.bounding_box(css(".tree")).width > whole) == zooms
    expect traced(tab)[0] == "limit {if zooms { 0 } else { limit }}"
  }
}
