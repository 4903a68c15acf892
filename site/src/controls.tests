import test_tabs { css, open_tab }
import ./helpers { pick, ride_to }

with test_tabs

test "both outcomes are priced from where the porter stands" {
  tab = open_tab("/")
  ride_to(tab, [16])
  tab.type("Floor", "21")
  tab.click("One floor up")
  expect tab.texts(css(".prospect strong")) == ["+26 min", "+58 min"]
  expect tab.texts(css(".prospect small")) == ["The limit is 22 to 30", "The limit is 16 to 21"]
}

test "a floor that's known to be safe can't be tested" {
  tab = open_tab("/")
  ride_to(tab, [16])
  tab.type("Floor", "17")
  for _ in 0..3 { tab.click("One floor down") }
  expect tab.is_disabled("Test floor 16")
  tab.click("One floor up")
  expect not tab.is_disabled("Test floor 17")
}

test "the player is warned before risking the last card, or the dawn" {
  tab = open_tab("/")
  ride_to(tab, [30, 29])
  expect tab.is_visible("Test floor 1") and tab.count(css(".peril")) == 0
  tab.click("One floor up")
  expect tab.texts(css(".peril")) == ["Out of cards, unsolved"]

  // These bring the clock to 220 minutes, and a death on floor 3 would take 34 more.
  ride_to(tab, [1, 2])
  expect tab.count(css(".peril")) == 0
  ride_to(tab, [3])
  expect tab.texts(css(".peril")) == ["Dawn breaks first", "Dawn breaks first"]
}

test "a trip that would end on the stroke of dawn gets the warning too" {
  tab = open_tab("/")
  pick(tab, "The Interview")

  // Every trip takes 30 minutes here, and dawn is at 270.
  ride_to(tab, [1, 2, 3, 4, 5, 6, 7])
  expect tab.count(css(".peril")) == 0
  ride_to(tab, [8])
  expect tab.texts(css(".peril")) == ["Dawn breaks first", "Dawn breaks first"]
}
