import test_tabs { BrowserTab, css, open_tab }
import ./helpers { figures, pick, ride_to, save_night }
import ./hotel { Hotel }
import ./samples { climb }

with test_tabs

test "the night begins with thirty floors, three cards and a target" {
  tab = open_tab("/")
  expect figures(tab) == ["0 min", "226 min", "256 min"]
  expect tab.texts(css(".clock")) == ["1:44 am"]
  expect tab.attribute(css(".cards"), "aria-label") == "3 cards left"
  expect tab.texts(css(".tariff strong")) == ["20 min", "1 min", "10 min"]
  expect tab.has_text(css(".narration"), "somewhere from the lobby to floor 30.")
}

test "each trip is charged, and a dead card is gone" {
  tab = open_tab("/")
  ride_to(tab, [16])
  expect tab.has_text(css(".narration"), "Card 1 survived on floor 16.")
  expect figures(tab)[0] == "36 min" and tab.count(css(".key-card.dead")) == 0

  ride_to(tab, [22])
  expect tab.has_text(css(".narration"), "Card 1 died on floor 22")
  expect tab.has_text(css(".narration"), "somewhere from floor 16 to floor 21.")
  expect figures(tab)[0] == "94 min" and tab.texts(css(".clock")) == ["3:18 am"]
  expect tab.texts(css(".key-card.dead")) == ["1"]
  expect tab.texts(css(".piece.survived")) == ["16"] and tab.texts(css(".piece.died")) == ["22"]
  expect tab.attribute(css(".piece.died"), "style") == "width: 22.7%;"
  expect tab.attribute(css(".overtime"), "style") == "left: 88.3%;"
}

test "both outcomes are priced from where the porter stands" {
  tab = open_tab("/")
  ride_to(tab, [16])
  tab.type("Floor", "21")
  tab.click("One floor up")
  expect tab.texts(css(".prospect strong")) == ["+26 min", "+58 min"]
  expect tab.texts(css(".prospect small")) == ["The limit is 22 to 30", "The limit is 16 to 21"]
}

test "a floor that's known to be safe can't be tested" {
  tab = open_tab("/")
  ride_to(tab, [16])
  tab.type("Floor", "17")
  for _ in 0..3 { tab.click("One floor down") }
  expect tab.is_disabled("Test floor 16")
  tab.click("One floor up")
  expect not tab.is_disabled("Test floor 17")
}

test "the player is warned before risking the last card, or the dawn" {
  tab = open_tab("/")
  ride_to(tab, [30, 29])
  expect tab.is_visible("Test floor 1") and tab.count(css(".peril")) == 0
  tab.click("One floor up")
  expect tab.texts(css(".peril")) == ["Out of cards, unsolved"]

  // These bring the clock to 220 minutes, and a death on floor 3 would take 34 more.
  ride_to(tab, [1, 2])
  expect tab.count(css(".peril")) == 0
  ride_to(tab, [3])
  expect tab.texts(css(".peril")) == ["Dawn breaks first", "Dawn breaks first"]
}

test "a trip that would end on the stroke of dawn gets the warning too" {
  tab = open_tab("/")
  pick(tab, "The Interview")

  // Every trip takes 30 minutes here, and dawn is at 270.
  ride_to(tab, [1, 2, 3, 4, 5, 6, 7])
  expect tab.count(css(".peril")) == 0
  ride_to(tab, [8])
  expect tab.texts(css(".peril")) == ["Dawn breaks first", "Dawn breaks first"]
}

test "six o'clock a day before dawn isn't shown as dawn" {
  tab = open_tab("/")

  // Dawn is 25 hours away, and each trip takes one.
  hotel = Hotel { floors: 24, cards: 1, per_floor: 0, per_trip: 60, per_return: 30 }
  save_night(tab, hotel, [1])
  expect tab.texts(css(".when p")) == ["6:00 am", "A day or more to go", "Your own hotel"]
  save_night(tab, hotel, [1, 2])
  expect tab.texts(css(".when p")) == ["7:00 am", "Your own hotel"]
}

test "the clock tells how long is left, all through the longest nights" {
  set_time_limit(2m)
  (per_trip, per_floor) = each((60, 3), (60, 0), (36, 0))
  hotel = Hotel { floors: 40, cards: 1, per_floor, per_trip, per_return: 60 }
  tab = open_tab("/")
  for trips in 0..40 {
    save_night(tab, hotel, climb(trips))
    left = (40 - trips) * (per_trip + per_floor) + 40 * per_floor + 60 + 30
    expect minutes_to_dawn(tab) == left
  }
}

// What a player would work out from the clock: the time until it next shows six in the morning, and
// a day more if it says so.
fn minutes_to_dawn(tab: BrowserTab) -> Int {
  [hour, minute, half] = tab.texts(css(".clock"))[0].replace(":", " ").words().list() else {
    panic("the clock shows a time")
  }

  hours = (hour.to_int() else panic("an hour")) % 12 + if half == "pm" { 12 } else { 0 }
  now = 60 * hours + (minute.to_int() else panic("a minute"))
  days = if tab.has_text(css(".when"), "A day or more") { 1 } else { 0 }
  (6 * 60 - now).floor_mod(24 * 60) + days * 24 * 60
}

test "the whole game fits a small phone, and nothing in the review is cut off" {
  tab = open_tab("/")
  tab.resize(360, 740)
  (tower, desk) = (tab.bounding_box(css(".tower")), tab.bounding_box(css(".desk")))
  expect tower.y + tower.height <= desk.y + 1.0 and desk.y + desk.height <= 741.0

  ride_to(tab, [30, 29, 5])
  expect not tab.overflows_horizontally(css("html"))
  expect not tab.overflows_horizontally(css(".trip-log"))
}

test "nothing that a player presses breaks the page" {
  set_time_limit(3m)
  open_tab("/").run_random_steps(80)
}
