import test_tabs { BrowserTab, css, open_tab, wait }
import ./helpers { clock_at, dials, figures, guess, logged, pick, ride_to, set_dials, win }

with test_tabs

const small_design: List<Int> = [10, 2, 10, 1, 5]

// Floors 2, 3 and 4 are equally good first tests here.
const tied_design: List<Int> = [8, 2, 10, 0, 0]

fn look_at(tab: BrowserTab, amounts: [Int]) {
  tab.click("Hotels")
  set_dials(tab, amounts)
  tab.click("Show the best strategy")
}

fn trace_limit(tab: BrowserTab, limit: Int) {
  tab.type(css(".preview select"), "If the limit is {limit}")
}

// The traced limit, and then its route.
fn traced(tab: BrowserTab) -> List<Text> {
  tab.texts(css(".preview .leaf.traced .limit")) + tab.texts(css(".preview .steps li"))
}

fn first_floor(tab: BrowserTab, within: Str = ".preview") -> Text? {
  tab.attribute(css("{within} .branch.first"), "data-floor")
}

fn target_and_dawn(tab: BrowserTab) -> List<Text> { tab.texts(css(".preview :is(.target, .dawn)")) }

fn has_tree(tab: BrowserTab) -> Bool { tab.count(css(".preview .tree")) == 1 }

test "a design's tree has its target, its dawn and each limit's minutes, and nothing of a night" {
  tab = open_tab("/")
  look_at(tab, small_design)
  expect target_and_dawn(tab) == ["target 76", "dawn 106"] and first_floor(tab) == "4"
  expect tab.texts(css(".leaf .total"))
    == [40, 52, 64, 56, 64, 76, 65, 51, 63, 75, 60].map(minutes => "{minutes} min")
  expect traced(tab) == ["limit 0", "4 ✕", "1 ✕", "40 min"]
  trace_limit(tab, 5)
  expect traced(tab) == ["limit 5", "4 ✓", "7 ✕", "5 ✓", "6 ✕", "76 min"]
  tab.hover(css(".leaf[data-limit='7']"))
  expect traced(tab) == ["limit 7", "4 ✓", "7 ✓", "8 ✕", "51 min"]

  expect tab.count(css(".stop, .your-line, .trip-log, .lesson")) == 0
  expect tab.texts(css(".legend li")) == ["Up if the card survives", "Down if it dies"]
  expect tab.attribute(css(".tree"), "aria-label") == "The best strategy as a tree"
}

test "the tree follows the sliders, and keeps its traced limit while there's such a floor" {
  tab = open_tab("/")
  look_at(tab, small_design)
  trace_limit(tab, 5)
  tab.type("Cards", "3")
  expect target_and_dawn(tab)[0] == "target 75" and first_floor(tab) == "5"
  expect traced(tab) == ["limit 5", "5 ✓", "7 ✕", "6 ✕", "66 min"]

  trace_limit(tab, 10)
  set_dials(tab, tied_design)
  top: List<Text> = ["limit 8", "2 ✓", "5 ✓", "7 ✓", "8 ✓", "40 min"]
  expect traced(tab) == top and tab.value("Limit to trace") == "8"

  tab.type("Minutes a trip", "0")
  expect not has_tree(tab) and tab.has_text(css(".designer"), "Every trip has to cost time.")
  tab.type("Minutes a trip", "10")
  expect traced(tab) == top
  tab.type("Floors", "12")
  expect traced(tab)[0] == "limit 8"

  tab.click("Hide the best strategy")
  expect not has_tree(tab)
  tab.click("Show the best strategy")
  expect traced(tab)[0] == "limit 0"
}

test "looking leaves the night as it was, and the design isn't remembered" {
  set_time_limit(2m)
  tab = open_tab("/")
  ride_to(tab, [16])
  saved = tab.stored(:local, "night")
  look_at(tab, small_design)
  expect has_tree(tab)
  tab.click("Close")
  expect figures(tab)[0] == "36 min" and tab.stored(:local, "night") == saved

  tab.click("Hotels")
  expect not has_tree(tab) and dials.map(dial => tab.value(dial)) == ["30", "3", "20", "1", "10"]

  // The six hotels are lessons, so even this night's own tree costs no stars.
  tab.click("Show the best strategy")
  expect first_floor(tab) == "16" and tab.count(css(".stop")) == 0
  tab.click("Close")
  win(tab, [22, 18, 19, 20, 21], 20)
  expect tab.attribute(css(".verdict .rating"), "aria-label") == "3 of 3 stars"
}

test "a design whose tree is shown starts as any other does" {
  set_time_limit(2m)
  tab = open_tab("/")
  look_at(tab, small_design)
  tab.click("Start this night")
  expect figures(tab) == ["0 min", "76 min", "106 min"] and tab.count(css("dialog, .tree")) == 0
  win(tab, [4, 7, 5, 6], 5)
  expect tab.texts(css(".verdict h2")) == ["A perfect night"]
}

test "the review's tree follows the player on a tie, and the designer's doesn't" {
  set_time_limit(2m)
  tab = open_tab("/")
  tab.click("Hotels")
  set_dials(tab, tied_design)
  tab.click("Start this night")
  win(tab, [4, 1, 2, 3], 2)
  expect first_floor(tab, within: ".review") == "4" and tab.is_visible("Your route")
  review = tab.screen()

  tab.click("Hotels")
  tab.click("Show the best strategy")
  expect first_floor(tab) == "2"
  trace_limit(tab, 7)
  tab.click("Close")
  expect tab.screen() == review and first_floor(tab, within: ".review") == "4"
}

test "a row that comes under a resting pointer isn't traced, but one that's touched is" {
  tab = open_tab("/")
  look_at(tab, small_design)
  tab.hover(css(".leaf[data-limit='7']"))
  for _ in 0..3 {
    tab.press_in("Floors", "right")
    wait(1s)
    expect traced(tab)[0] == "limit 7"
  }

  tab.tap(css(".leaf[data-limit='3']"))
  expect traced(tab)[0] == "limit 3" and tab.count(css(".leaf")) == 14
}

// These are the hotels of 2027-03-01, on which a test begins, and of the day after.
const tonights_design: List<Int> = [30, 3, 40, 2, 37]
const tomorrows_design: List<Int> = [38, 3, 24, 1, 18]

fn is_held_back(tab: BrowserTab) -> Bool {
  tab.texts(css(".preview"))
    == ["This is tonight's hotel, so its best strategy is held back until your one try is over."]
}

test "tonight's tree is held back until the shift is over, and asking for it costs nothing" {
  set_time_limit(2m)
  tab = open_tab("/")
  look_at(tab, [30, 3, 40, 2, 36])
  expect has_tree(tab)
  tab.type("Minutes at the desk", "37")
  expect is_held_back(tab) and tab.is_visible("The target would be 487 minutes.")
  tab.click("Start this night")
  ride_to(tab, [15])
  look_at(tab, tonights_design)
  expect is_held_back(tab)
  tab.click("Close")

  win(tab, [21, 17, 16], 15)
  expect logged(tab)[0] == "★★★ 487 min"
  look_at(tab, tonights_design)
  expect first_floor(tab) == "15"
}

test "midnight takes the new date's tree away, and a shift keeps its own back until it ends"
    with Clock = clock_at("2027-03-01T23:55:00Z") {
  set_time_limit(2m)
  (tab, other) = (open_tab("/"), open_tab("/"))
  pick(other, "Tonight's hotel")
  ride_to(other, [15])
  look_at(tab, tomorrows_design)
  expect has_tree(tab)
  wait(5m)
  expect is_held_back(tab)
  set_dials(tab, tonights_design)
  expect is_held_back(tab)
  guess(other)
  expect first_floor(tab) == "15"
}
