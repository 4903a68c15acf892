import random
import test_tabs { BrowserTab, css, open_tab, wait }
import ./catalog { Venue }
import ./helpers {
  clock_at, dials, figures, guess, has_dials_at, is_asking, logged, look_at, pick, ride_to,
  set_dials, stars_won, start_design, trace_limit, traced, win,
}
import ./hotel { Hotel }
import ./samples {
  climb, grand, slowest_hotel, small_hotel, tied_hotel, tomorrows_hotel, tonights_hotel,
}

with test_tabs

test "a hotel of your own charges what it was designed to" {
  tab = open_tab("/")
  tab.click("Hotels")
  tab.type("Floors", "10")
  tab.type("Cards", "1")
  tab.type("Minutes a trip", "5")
  tab.type("Minutes a floor", "2")
  tab.type("Minutes at the desk", "7")
  expect tab.is_visible("The target would be 97 minutes.")
  tab.click("Start this night")
  expect tab.count(css(".story")) == 10 and tab.count(css(".key-card")) == 1
  expect tab.texts(css(".tariff strong")) == ["5 min", "2 min", "7 min"]
  ride_to(tab, climb(10))
  expect figures(tab) == ["97 min", "97 min", "127 min"]
}

test "a design with free trips is refused, but either charge alone may be 0" {
  (per_trip, per_floor, target) = each((1, 0, 22), (0, 1, 34))
  hotel = Hotel { floors: 12, cards: 2, per_floor, per_trip, per_return: 10 }
  tab = open_tab("/")
  tab.click("Hotels")
  set_dials(tab, hotel)
  for dial in ["Minutes a trip", "Minutes a floor"] { tab.type(dial, "0") }
  expect tab.texts(css(".designer footer p"))
    == ["Every trip has to cost time. Charge at least a minute a trip, or a minute a floor."]
  expect tab.is_disabled("Start this night")
  tab.press_in("Minutes at the desk", "enter")
  expect tab.count(css(".directory")) == 1 and tab.stored(:local, "night") is none

  set_dials(tab, hotel)
  expect tab.texts(css(".designer footer p")) == ["The target would be {target} minutes."]
  tab.press_in("Minutes at the desk", "enter")
  expect figures(tab) == ["0 min", "{target} min", "{target + 30} min"]
}

test "closing the directory keeps the night, whatever was half designed" {
  tab = open_tab("/")
  ride_to(tab, [16])
  tab.click("Hotels")
  tab.type("Floors", "10")
  tab.press("escape")
  expect tab.count(css(".story")) == 30 and figures(tab)[0] == "36 min"
}

test "the designer opens on the last design that was started" {
  design = Hotel { floors: 10, cards: 1, per_floor: 2, per_trip: 5, per_return: 7 }
  tab = open_tab("/")
  start_design(tab, design)
  pick(tab, "The Annex")
  tab.click("Hotels")
  tab.type("Floors", "20")
  tab.click("Close")
  tab.reload()
  tab.click("Hotels")
  expect has_dials_at(tab, design) and tab.is_visible("The target would be 97 minutes.")
}

type Errand = design | half_design | pick_hotel | start_over | ride | reload

// Answers the question, which has to be asked just when a night is under way.
fn is_started(tab: BrowserTab, is_under_way: Bool, agrees: Bool) -> Bool {
  expect is_asking(tab) == is_under_way
  if is_under_way {
    tab.click(if agrees { "Give it up" } else { "Keep playing" })
  }

  agrees or not is_under_way
}

test "whatever the player does, only starting a design changes the one that's remembered" {
  set_time_limit(3m)
  var rng = random.new(each(0..4))
  tab = open_tab("/")
  venues = [Venue.grand, Venue.annex]

  // One of the designs is also one of the game's own hotels.
  designs = [Hotel { ..grand, cards: 2 }, Venue.annex.hotel()]
  var playing = grand, is_under_way = false
  var remembered: Hotel? = none
  for _ in 0..25 {
    errand = Errand.all[rng.below(Errand.all.size)]
    (choice, agrees) = (rng.below(2), rng.below(2) == 0)
    match errand {
      :design | :pick_hotel => {
        next = if errand == :design { designs[choice] } else { venues[choice].hotel() }
        tab.click("Hotels")
        if errand == :design { set_dials(tab, next) }
        tab.click(if errand == :design { "Start this night" } else { venues[choice].title })
        if not (is_under_way and next == playing) {
          if is_started(tab, is_under_way, agrees) {
            (playing, is_under_way) = (next, false)
            if errand == :design { remembered = next }
          } else {
            tab.click("Close")
          }
        }
      }
      :half_design => {
        tab.click("Hotels")
        tab.type("Floors", "20")
        tab.click("Close")
      }
      :start_over => {
        tab.click("Start over")
        if is_started(tab, is_under_way, agrees) { is_under_way = false }
      }
      :ride => if not is_under_way {
        ride_to(tab, [2])
        is_under_way = true
      }
      :reload => tab.reload()
    }

    expect tab.count(css(".piece")) == if is_under_way { 1 } else { 0 }
    tab.click("Hotels")
    expect has_dials_at(tab, remembered else playing)
    tab.click("Close")
  }
}

fn first_floor(tab: BrowserTab, within: Str = ".preview") -> Text? {
  tab.attribute(css("{within} .branch.first"), "data-floor")
}

fn target_and_dawn(tab: BrowserTab) -> List<Text> { tab.texts(css(".preview :is(.target, .dawn)")) }

fn has_tree(tab: BrowserTab) -> Bool { tab.count(css(".preview .tree")) == 1 }

test "a design's tree has its target, its dawn and each limit's minutes, and nothing of a night" {
  tab = open_tab("/")
  look_at(tab, small_hotel)
  expect target_and_dawn(tab) == ["target 76", "dawn 106"] and first_floor(tab) == "4"
  expect tab.texts(css(".leaf .total"))
    == [40, 52, 64, 56, 64, 76, 65, 51, 63, 75, 60].map(minutes => "{minutes} min")
  expect traced(tab) == ["limit 0", "4 ✕", "1 ✕", "40 min"]
  trace_limit(tab, 5)
  expect traced(tab) == ["limit 5", "4 ✓", "7 ✕", "5 ✓", "6 ✕", "76 min"]
  tab.click(css(".leaf[data-limit='7']"))
  expect traced(tab) == ["limit 7", "4 ✓", "7 ✓", "8 ✕", "51 min"]

  expect tab.count(css(".stop, .your-line, .trip-log, .lesson")) == 0
  expect tab.texts(css(".legend li")) == ["Up if the card survives", "Down if it dies"]
  expect tab.attribute(css(".tree"), "aria-label") == "The best strategy as a tree"
}

test "the tree follows the sliders, and keeps its traced limit while there's such a floor" {
  tab = open_tab("/")
  look_at(tab, small_hotel)
  trace_limit(tab, 5)
  tab.type("Cards", "3")
  expect target_and_dawn(tab)[0] == "target 75" and first_floor(tab) == "5"
  expect traced(tab) == ["limit 5", "5 ✓", "7 ✕", "6 ✕", "66 min"]

  trace_limit(tab, 10)
  set_dials(tab, tied_hotel)
  top: List<Text> = ["limit 8", "2 ✓", "5 ✓", "7 ✓", "8 ✓", "40 min"]
  expect traced(tab) == top and tab.value("Limit to trace") == "8"

  tab.type("Minutes a trip", "0")
  expect not has_tree(tab) and tab.has_text(css(".designer"), "Every trip has to cost time.")
  tab.type("Minutes a trip", "10")
  expect traced(tab) == top
  tab.type("Floors", "12")
  expect traced(tab)[0] == "limit 8"

  tab.click("Hide the best strategy")
  expect not has_tree(tab)
  tab.click("Show the best strategy")
  expect traced(tab)[0] == "limit 0"
}

test "looking leaves the night as it was, and the design isn't remembered" {
  set_time_limit(2m)
  tab = open_tab("/")
  ride_to(tab, [16])
  saved = tab.stored(:local, "night")
  look_at(tab, small_hotel)
  expect has_tree(tab)
  tab.click("Close")
  expect figures(tab)[0] == "36 min" and tab.stored(:local, "night") == saved

  tab.click("Hotels")
  expect not has_tree(tab) and has_dials_at(tab, grand)

  // The six hotels are lessons, so even this night's own tree costs no stars.
  tab.click("Show the best strategy")
  expect first_floor(tab) == "16" and tab.count(css(".stop")) == 0
  tab.click("Close")
  win(tab, [22, 18, 19, 20, 21], 20)
  expect stars_won(tab) == "3 of 3 stars"
}

test "a design whose tree is shown starts as any other does" {
  set_time_limit(2m)
  tab = open_tab("/")
  look_at(tab, small_hotel)
  tab.click("Start this night")
  expect figures(tab) == ["0 min", "76 min", "106 min"] and tab.count(css("dialog, .tree")) == 0
  win(tab, [4, 7, 5, 6], 5)
  expect tab.texts(css(".verdict h2")) == ["A perfect night"]
}

test "the review's tree follows the player on a tie, and the designer's doesn't" {
  set_time_limit(2m)
  tab = open_tab("/")
  start_design(tab, tied_hotel)
  win(tab, [4, 1, 2, 3], 2)
  expect first_floor(tab, within: ".review") == "4" and tab.is_visible("Your route")
  review = tab.screen()

  tab.click("Hotels")
  tab.click("Show the best strategy")
  expect first_floor(tab) == "2"
  tab.type(css(".preview select"), "If the limit is 7")
  tab.click("Close")
  expect tab.screen() == review and first_floor(tab, within: ".review") == "4"
}

test "adding floors moves the rows but keeps the traced limit, and a tap picks another" {
  tab = open_tab("/")
  look_at(tab, small_hotel)
  tab.click(css(".leaf[data-limit='7']"))
  for _ in 0..3 {
    tab.press_in("Floors", "right")
    wait(1s)
    expect traced(tab)[0] == "limit 7"
  }

  tab.tap(css(".leaf[data-limit='3']"))
  expect traced(tab)[0] == "limit 3" and tab.count(css(".leaf")) == 14
}

test "the tallest, slowest design fits a phone" {
  set_time_limit(2m)
  width = each(320, 390)
  tab = open_tab("/")
  tab.resize(width, 800)
  look_at(tab, slowest_hotel(40, 1))
  totals = tab.texts(css(".leaf .total"))
  expect target_and_dawn(tab)[0] == "target 2700"
  expect [0, 39, 40].map(limit => totals[limit]) == ["126 min", "2700 min", "2520 min"]
  trace_limit(tab, 39)
  expect not tab.overflows_horizontally(css("html, .directory, .designer, .preview"))

  tab.type("Cards", "4")
  expect target_and_dawn(tab)[0] == "target 882" and first_floor(tab) == "22"
  expect not tab.overflows_horizontally(css("html, .directory, .designer, .preview"))
  for control in dials + ["Hide the best strategy", "Start this night", "Zoom in"] {
    tab.focus(control)
    box = tab.bounding_box(control)
    expect box.x >= 0.0 and box.x + box.width <= F64(width)
    expect box.y >= 0.0 and box.y + box.height <= 800.0
  }
}

test "the tree comes into view with the sliders, which stay put however it changes" {
  set_time_limit(2m)
  (width, height) = each((390, 800), (1366, 700), (1366, 1400))
  tab = open_tab("/")
  tab.resize(width, height)
  look_at(tab, Hotel { ..grand, floors: 40, per_floor: 0 })
  slider = tab.bounding_box("Floors")
  expect slider.y >= 0.0 and tab.bounding_box(css(".tree")).y + 50.0 < F64(height)
  for (dial, amount) in [("Floors", "4"), ("Minutes a trip", "0"), ("Minutes a trip", "1")] {
    tab.type(dial, amount)
    expect tab.bounding_box("Floors") == slider
  }
}

test "the tree is shown, traced, zoomed and hidden by keyboard, and no key moves the porter" {
  tab = open_tab("/")
  tab.click("Hotels")
  tab.focus("Minutes at the desk")
  for key in ["tab", "enter"] { tab.press(key) }
  expect tab.is_focused("Hide the best strategy") and traced(tab)[0] == "limit 0"
  for key in ["tab", "tab", "down"] { tab.press(key) }
  expect tab.is_focused("Limit to trace") and traced(tab)[0] == "limit 1"

  whole = tab.bounding_box(css(".tree")).width
  for key in ["tab", "+", "t", "h"] { tab.press(key) }
  wait(2s)
  expect tab.bounding_box(css(".tree")).width > whole and tab.stored(:local, "night") is none
  tab.press_in("Hide the best strategy", "space")
  expect not has_tree(tab) and tab.is_focused("Show the best strategy")

  // Enter on a slider still starts the night.
  for key in ["space", "shift+tab", "enter"] { tab.press(key) }
  expect tab.count(css("dialog")) == 0 and tab.stored(:local, "design") is not none
}

test "wherever the sliders go, the longest branch is the designer's target, and nothing is saved" {
  set_time_limit(3m)
  var rng = random.new(each(0..2))
  tab = open_tab("/")
  ride_to(tab, [16])
  saved = tab.stored(:local, "night")
  look_at(tab, small_hotel)
  for _ in 0..25 {
    dial = rng.below(dials.size)
    (least, most) = [(4, 40), (1, 4), (1, 60), (0, 3), (0, 60)][dial]
    tab.type(dials[dial], "{least + rng.below(most + 1 - least)}")

    totals = tab.texts(css(".leaf .total")).filter_map(text => text.strip_suffix(" min")?.to_int())
    longest = totals.max() else panic("a tree has leaves")
    expect tab.value("Floors") == "{totals.size - 1}"
    expect tab.is_visible("The target would be {longest} minutes.")
    expect target_and_dawn(tab) == ["target {longest}", "dawn {longest + 30}"]
  }

  expect tab.stored(:local, "night") == saved and tab.stored(:local, "design") is none
}

fn is_held_back(tab: BrowserTab) -> Bool {
  tab.texts(css(".preview"))
    == ["This is tonight's hotel, so its best strategy is held back until your one try is over."]
}

test "tonight's tree is held back until the shift is over, and asking for it costs nothing" {
  set_time_limit(2m)
  tab = open_tab("/")
  look_at(tab, Hotel { ..tonights_hotel, per_return: 36 })
  expect has_tree(tab)
  tab.type("Minutes at the desk", "37")
  expect is_held_back(tab) and tab.is_visible("The target would be 487 minutes.")
  tab.click("Start this night")
  ride_to(tab, [15])
  look_at(tab, tonights_hotel)
  expect is_held_back(tab)
  tab.click("Close")

  win(tab, [21, 17, 16], 15)
  expect logged(tab)[0] == "★★★ 487 min"
  look_at(tab, tonights_hotel)
  expect first_floor(tab) == "15"
}

test "midnight takes the new date's tree away, and a shift keeps its own back until it ends"
    with Clock = clock_at("2027-03-01T23:55:00Z") {
  set_time_limit(2m)
  (tab, other) = (open_tab("/"), open_tab("/"))
  pick(other, "Tonight's hotel")
  ride_to(other, [15])
  look_at(tab, tomorrows_hotel)
  expect has_tree(tab)
  wait(5m)
  expect is_held_back(tab)
  set_dials(tab, tonights_hotel)
  expect tab.texts(css(".preview")) == [
    "This is the hotel of your shift for 2027-03-01, so its best strategy is held back until that shift is over.",
  ]

  guess(other)
  expect first_floor(tab) == "15"
}

test "the rules mention “Show the best strategy”" {
  tab = open_tab("/")
  tab.click("Rules")
  expect tab.has_text(css(".help"), "“Show the best strategy” draws the tree for any hotel")
}
