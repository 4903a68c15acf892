// The steps and questions that page tests share.
import clock { FakeClock }
import json
import test_tabs { BoundingBox, BrowserTab, css, open_tab, wait }
import time
import ./daily { Day }
import ./hotel { Floor, Hotel }
import ./logbook { Logbook }
import ./night { replay }
import ./plan { Plan }

// Tests each floor in turn, and waits for the elevator.
pub fn ride_to(tab: BrowserTab, floors: [Int]) {
  for floor in floors {
    tab.type("Floor", "{floor}")
    tab.click("Test floor {floor}")
    wait(2s)
  }
}

pub const dials: List<Text> = [
  "Floors",
  "Cards",
  "Minutes a trip",
  "Minutes a floor",
  "Minutes at the desk",
]

// What those sliders show for a hotel, in that order.
fn dial_values(hotel: Hotel) -> List<Text> {
  amounts: List<Int> = [
    hotel.floors,
    hotel.cards,
    hotel.per_trip,
    hotel.per_floor,
    hotel.per_return,
  ]
  amounts.map(amount => "{amount}")
}

pub fn set_dials(tab: BrowserTab, hotel: Hotel) {
  for i, value in dial_values(hotel) { tab.type(dials[i], value) }
}

pub fn has_dials_at(tab: BrowserTab, hotel: Hotel) -> Bool {
  dials.map(dial => tab.value(dial)) == dial_values(hotel)
}

// Shows a design's best strategy.
pub fn look_at(tab: BrowserTab, hotel: Hotel) {
  tab.click("Hotels")
  set_dials(tab, hotel)
  tab.click("Show the best strategy")
}

pub fn start_design(tab: BrowserTab, hotel: Hotel) {
  tab.click("Hotels")
  set_dials(tab, hotel)
  tab.click("Start this night")
}

// The minutes spent, the target and dawn.
pub fn figures(tab: BrowserTab) -> List<Text> { tab.texts(css(".status-board dd")) }

// A night in which these floors have been tested, as it's kept in the browser.
pub fn night_text(
  hotel: Hotel,
  floors: [Int],
  named: Int? = none,
  is_practice: Bool = false,
  shift: Day? = none,
  logbook: Logbook = Logbook(),
) -> Text {
  var fields: List<Text> = [
    "\"hotel\":{json.encode(hotel)}",
    "\"floors\":[{floors.map(floor => "{floor}").join(",")}]",
  ]

  if named is some(floor) { fields.push("\"named\":{floor}") }
  fields.push("\"is_practice\":{is_practice}")
  if shift is some(day) { fields.push("\"opened_as\":{day},\"shift\":{day}") }
  fields.push("\"logbook\":{json.encode(logbook)}")
  "\{{fields.join(",")}}"
}

// Saves such a night, as another tab would.
pub fn save_night(
  tab: BrowserTab,
  hotel: Hotel,
  floors: [Int],
  named: Int? = none,
  shift: Day? = none,
  logbook: Logbook = Logbook(),
) {
  tab.store(
    :local,
    "night",
    night_text(hotel, floors, named: named, shift: shift, logbook: logbook),
  )
}

// Puts the tab behind, by saving a night that it doesn't hear of.
pub fn save_unheard(tab: BrowserTab, night: Text?) {
  tab.store(:local, "night", night, is_heard: false)
}

pub fn pick(tab: BrowserTab, title: Str) {
  tab.click("Hotels")
  tab.click(title)
}

pub fn win(tab: BrowserTab, floors: [Int], limit: Int) {
  ride_to(tab, floors)
  tab.click("Name floor {limit} as the limit")
}

// What's written beside the clock.
pub fn place(tab: BrowserTab) -> Text {
  [name] = tab.texts(css(".venue-name")) else panic("it's written once")
  name
}

pub fn is_advising(tab: BrowserTab) -> Bool { tab.has_text(css(".narration"), "day porter") }

pub fn is_asking(tab: BrowserTab) -> Bool { tab.is_visible("Give up this night?") }

// What a screen reader hears of the verdict's stars.
pub fn stars_won(tab: BrowserTab) -> Text? { tab.attribute(css(".verdict .rating"), "aria-label") }

pub fn trace_limit(tab: BrowserTab, limit: Int) {
  tab.type("Limit to trace", "If the limit is {limit}")
}

// The traced limit, and then its route.
pub fn traced(tab: BrowserTab) -> List<Text> {
  tab.texts(css(".leaf.traced .limit")) + tab.texts(css(".steps li"))
}

pub fn clock_at(moment: Str) -> FakeClock {
  FakeClock { ms: (time.parse(moment) else panic("a moment")).ms() }
}

pub fn guess(tab: BrowserTab) {
  tab.press("n")
  tab.click("Guess anyway")
}

// The logbook's results from today backward, and then its streaks.
pub fn logged(tab: BrowserTab, days: Int = 1) -> List<Text> {
  tab.click("Hotels")
  shown = tab.texts(css(".logbook .standing"))[..days] + tab.texts(css(".directory .streaks"))
  tab.click("Close")
  shown
}

pub fn is_inside(inner: BoundingBox, outer: BoundingBox) -> Bool {
  inner.x >= outer.x - 0.5
    and inner.y >= outer.y - 0.5
    and inner.x + inner.width <= outer.x + outer.width + 0.5
    and inner.y + inner.height <= outer.y + outer.height + 0.5
}

pub fn open_tonight() -> BrowserTab {
  tab = open_tab("/")
  pick(tab, "Tonight's hotel")
  tab
}

// Whether a question says that today's shift is at stake.
pub fn is_warning(tab: BrowserTab) -> Bool { tab.screen().contains("Tonight's try will be lost") }

// What a screen reader hears of a hotel's stars in the directory.
pub fn stars_shown(tab: BrowserTab, title: Str) -> Text? {
  tab.click("Hotels")
  label = tab.attribute(css(".venue[aria-label='{title}'] .rating"), "aria-label")
  tab.click("Close")
  label
}

// A night that takes 244 minutes, to find that the limit is 12.
pub fn slow_night() -> BrowserTab {
  tab = open_tab("/")
  tab.resize(1280, 800)
  ride_to(tab, [10, 20, 14, 11, 12, 13])
  expect tab.count(css(".tree")) == 0
  tab.click("Name floor 12 as the limit")
  tab
}

// If the route doesn't end the night, the lowest limit that's left is named.
pub fn save_finished_night(tab: BrowserTab, hotel: Hotel, route: [Int]) {
  played = replay(Frozen.of(Plan(hotel)), route.map(floor => Floor(floor)))
  save_night(tab, hotel, route, named: played.position.lowest)
}

// One column of the review's log of trips.
pub fn log_column(tab: BrowserTab, field: Str) -> List<Text> {
  tab.texts(css(".trip-log [data-field='{field}']"))
}

// What the question that's open says will be lost.
pub fn question(tab: BrowserTab) -> Text { tab.texts(css(".confirm p"))[0] }

pub fn narration(tab: BrowserTab) -> Text { tab.texts(css(".narration")).join("\n") }
