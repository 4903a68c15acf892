import test_tabs { css, open_tab }
import ./helpers { figures, pick, place }

with test_tabs

test "tonight's hotel comes first, and every hotel shows its charges" {
  tab = open_tab("/")
  expect place(tab) == "The Grand"
  tab.click("Hotels")
  expect tab.texts(css(".venue strong"))[..2] == ["Tonight's hotel", "The Annex"]
  expect tab.texts(css(".venue small")) == [
    "30 floors · 3 cards 40 min a trip, 2 a floor, 37 at the desk",
    "12 floors · 3 cards 20 min a trip, 1 a floor, 5 at the desk",
    "30 floors · 3 cards 20 min a trip, 1 a floor, 10 at the desk",
    "30 floors · 3 cards 20 min a trip, 3 a floor, 10 at the desk",
    "30 floors · 3 cards 20 min a trip, 1 a floor, 60 at the desk",
    "36 floors · 2 cards 30 min a trip, 0 a floor, 0 at the desk",
    "40 floors · 3 cards 25 min a trip, 1 a floor, 10 at the desk",
  ]
}

test "each hotel has its own target" {
  tab = open_tab("/")
  targets = [
    ("The Annex", 128),
    ("The Antique", 390),
    ("The Ministry", 330),
    ("The Interview", 240),
    ("The Spire", 312),
    ("The Grand", 226),
  ]

  for (title, target) in targets {
    pick(tab, title)
    expect figures(tab) == ["0 min", "{target} min", "{target + 30} min"]
    expect place(tab) == title
  }
}
