import test_tabs { BrowserTab, css, wait }

// One of the best routes in the first hotel. It finds that the limit is floor 20.
pub const perfect_route: List<Int> = [16, 22, 18, 19, 20, 21]

// Tests each floor in turn, and waits for the elevator.
pub fn ride_to(tab: BrowserTab, floors: [Int]) {
  for floor in floors {
    tab.type("Floor", "{floor}")
    tab.click("Test floor {floor}")
    wait(2s)
  }
}

// The minutes spent, the target and dawn.
pub fn figures(tab: BrowserTab) -> List<Text> { tab.texts(css(".status-board dd")) }
