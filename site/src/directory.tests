import test_tabs { BrowserTab, css, open_tab }
import ./helpers { figures, pick, place, ride_to }

with test_tabs

test "tonight's hotel comes first, and every hotel shows its charges" {
  tab = open_tab("/")
  expect place(tab) == "The Grand"
  tab.click("Hotels")
  expect tab.texts(css(".venue strong"))[..2] == ["Tonight's hotel", "The Annex"]
  expect tab.texts(css(".venue small")) == [
    "30 floors · 3 cards 40 min a trip, 2 a floor, 37 at the desk",
    "12 floors · 3 cards 20 min a trip, 1 a floor, 5 at the desk",
    "30 floors · 3 cards 20 min a trip, 1 a floor, 10 at the desk",
    "30 floors · 3 cards 20 min a trip, 3 a floor, 10 at the desk",
    "30 floors · 3 cards 20 min a trip, 1 a floor, 60 at the desk",
    "36 floors · 2 cards 30 min a trip, 0 a floor, 0 at the desk",
    "40 floors · 3 cards 25 min a trip, 1 a floor, 10 at the desk",
  ]
}

test "each hotel has its own target" {
  tab = open_tab("/")
  targets = [
    ("The Annex", 128),
    ("The Antique", 390),
    ("The Ministry", 330),
    ("The Interview", 240),
    ("The Spire", 312),
    ("The Grand", 226),
  ]

  for (title, target) in targets {
    pick(tab, title)
    expect figures(tab) == ["0 min", "{target} min", "{target + 30} min"]
    expect place(tab) == title
  }
}

// What tonight's hotel says of the one try, and then what the logbook says of today.
fn tonight_stands(tab: BrowserTab) -> List<Text> {
  tab.texts(css(".tonight .blurb")) + tab.texts(css(".logbook .standing"))[..1]
}

test "tonight's hotel and the logbook follow a shift from before it begins until it's given up" {
  set_time_limit(2m)
  tab = open_tab("/")
  tab.click("Hotels")
  expect tonight_stands(tab) == ["The same for everyone, and you get one try.", "not played"]

  tab.click("Tonight's hotel")
  ride_to(tab, [15])
  tab.click("Hotels")
  expect tonight_stands(tab) == ["Your shift has begun.", "under way"]

  tab.click("Close")
  tab.click("Start over")
  tab.click("Give it up")
  tab.click("Hotels")
  expect tonight_stands(tab) == [
    "You've had your try, so it's practice now. There's a new hotel at midnight.",
    "☆☆☆ gave up",
  ]

  tab.click("Copy result")
  expect tab.copied()?.lines().first()
    == "The Thirtieth Floor Problem, 2027-03-01: ☆☆☆ gave up, target 487"
}
