import json
import test_tabs { BrowserTab, css, wait }
import ./hotel { Hotel }

// One of the best routes in the first hotel. It finds that the limit is floor 20.
pub const perfect_route: List<Int> = [16, 22, 18, 19, 20, 21]

// Tests each floor in turn, and waits for the elevator.
pub fn ride_to(tab: BrowserTab, floors: [Int]) {
  for floor in floors {
    tab.type("Floor", "{floor}")
    tab.click("Test floor {floor}")
    wait(2s)
  }
}

pub const dials: List<Text> = [
  "Floors",
  "Cards",
  "Minutes a trip",
  "Minutes a floor",
  "Minutes at the desk",
]

// Sets the designer's sliders, in that order.
pub fn set_dials(tab: BrowserTab, amounts: [Int]) {
  for i, amount in amounts { tab.type(dials[i], "{amount}") }
}

// The minutes spent, the target and dawn.
pub fn figures(tab: BrowserTab) -> List<Text> { tab.texts(css(".status-board dd")) }

// A night in which these floors have been tested, as it's kept in the browser.
pub fn night_text(
  hotel: Hotel,
  floors: [Int],
  named: Int? = none,
  is_practice: Bool = false,
) -> Text {
  tested = floors.map(floor => "{floor}").join(",")
  name = if named is some(floor) { "\"named\":{floor}," } else { "" }
  "\{\"hotel\":{json.encode(hotel)},\"floors\":[{tested}],{name}\"is_practice\":{is_practice}}"
}

// Saves such a night, as another tab would.
pub fn save_night(tab: BrowserTab, hotel: Hotel, floors: [Int], named: Int? = none) {
  tab.store(:local, "night", night_text(hotel, floors, named: named))
}
