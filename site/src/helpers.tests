import json
import test_tabs { BrowserTab, css, wait }
import ./hotel { Hotel }

// One of the best routes in the first hotel. It finds that the limit is floor 20.
pub const perfect_route: List<Int> = [16, 22, 18, 19, 20, 21]

// Tests each floor in turn, and waits for the elevator.
pub fn ride_to(tab: BrowserTab, floors: [Int]) {
  for floor in floors {
    tab.type("Floor", "{floor}")
    tab.click("Test floor {floor}")
    wait(2s)
  }
}

// The minutes spent, the target and dawn.
pub fn figures(tab: BrowserTab) -> List<Text> { tab.texts(css(".status-board dd")) }

// Saves a night in which these floors have been tested, as another tab would.
pub fn save_night(tab: BrowserTab, hotel: Hotel, floors: [Int]) {
  tested = floors.map(floor => "{floor}").join(", ")
  tab.store(:local, "night", "\{\"hotel\": {json.encode(hotel)}, \"floors\": [{tested}]}")
}
