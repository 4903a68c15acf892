import test_tabs { BrowserTab, css, wait }

// Tests each floor in turn, and waits for the elevator.
pub fn ride_to(tab: BrowserTab, floors: [Int]) {
  for floor in floors {
    tab.type("Floor", "{floor}")
    tab.click("Test floor {floor}")
    wait(2s)
  }
}

// The minutes spent, the target and dawn.
pub fn figures(tab: BrowserTab) -> List<Text> { tab.texts(css(".status-board dd")) }
