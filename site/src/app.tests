// The page as a whole.
import test_tabs { css, open_tab, wait }
import ./helpers { figures, narration, pick, place, ride_to }

with test_tabs

test "the night begins with thirty floors, three cards and a target" {
  tab = open_tab("/")
  expect figures(tab) == ["0 min", "226 min", "256 min"]
  expect tab.texts(css(".clock")) == ["1:44 am"]
  expect tab.attribute(css(".cards"), "aria-label") == "3 cards left"
  expect tab.texts(css(".tariff strong")) == ["20 min", "1 min", "10 min"]
  expect tab.has_text(css(".narration"), "somewhere from the lobby to floor 30.")
}

test "each trip is charged, and a dead card is gone" {
  tab = open_tab("/")
  ride_to(tab, [16])
  expect tab.has_text(css(".narration"), "Card 1 survived on floor 16.")
  expect figures(tab)[0] == "36 min" and tab.count(css(".key-card.dead")) == 0

  ride_to(tab, [22])
  expect tab.has_text(css(".narration"), "Card 1 died on floor 22")
  expect tab.has_text(css(".narration"), "somewhere from floor 16 to floor 21.")
  expect figures(tab)[0] == "94 min" and tab.texts(css(".clock")) == ["3:18 am"]
  expect tab.texts(css(".key-card.dead")) == ["1"]
  expect tab.texts(css(".piece.survived")) == ["16"] and tab.texts(css(".piece.died")) == ["22"]
  expect tab.attribute(css(".piece.died"), "style") == "width: 22.7%;"
  expect tab.attribute(css(".overtime"), "style") == "left: 88.3%;"
}

test "the night that README.md walks through goes as it says" {
  set_time_limit(2m)
  tab = open_tab("/")
  pick(tab, "The Annex")
  expect figures(tab) == ["0 min", "128 min", "158 min"]
  trips = [
    (7, "Card 1 survived", 27, "floor 7 to floor 12."),
    (10, "Card 1 died", 65, "floor 7 to floor 9."),
    (8, "Card 2 survived", 93, "floor 8 to floor 9."),
    (9, "Card 2 died", 128, "Only one limit is left. Name it!"),
  ]

  for (floor, answer, spent, limits) in trips {
    for _ in 0..2 { tab.click(css(".story[data-floor='{floor}']")) }
    wait(2s)
    expect narration(tab).starts_with(answer) and narration(tab).ends_with(limits)
    expect figures(tab)[0] == "{spent} min"
  }

  tab.click("Name floor 8 as the limit")
  expect tab.texts(css(".verdict :is(h2, .rating)")) == ["A perfect night", "★★★"]
  tab.click("Compare with the best strategy")
  expect tab.is_focused(css(".review"))
  tab.click("Next: The Grand")
  expect place(tab) == "The Grand"
}

test "the whole game fits a small phone, and nothing in the review is cut off" {
  tab = open_tab("/")
  tab.resize(360, 740)
  (tower, desk) = (tab.bounding_box(css(".tower")), tab.bounding_box(css(".desk")))
  expect tower.y + tower.height <= desk.y + 1.0 and desk.y + desk.height <= 741.0

  ride_to(tab, [30, 29, 5])
  expect not tab.overflows_horizontally(css("html"))
  expect not tab.overflows_horizontally(css(".trip-log"))
}

test "nothing that a player presses breaks the page" {
  set_time_limit(3m)
  open_tab("/").run_random_steps(80)
}
