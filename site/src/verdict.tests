import test_tabs { BrowserTab, css, open_tab }
import ./helpers { place, ride_to, save_night, stars_won, start_design, traced, win }
import ./samples { climb, perfect_route, quickest_hotel }

with test_tabs

fn verdict(tab: BrowserTab) -> List<Text> { tab.texts(css(".verdict h2, .verdict > p")) }

test "meeting the target earns three stars" {
  tab = open_tab("/")
  ride_to(tab, perfect_route)
  expect tab.count(css(".verdict")) == 0
  tab.click("Name floor 20 as the limit")
  expect verdict(tab)
    == ["A perfect night", "The limit is floor 20. Nobody could be sure of it in less time."]
  expect stars_won(tab) == "3 of 3 stars" and tab.count(css(".earned")) == 3
  expect tab.is_focused(css(".verdict"))

  tab.reload()
  expect verdict(tab)[0] == "A perfect night"
  tab.click("Try again")
  expect tab.count(css(".verdict")) == 0 and tab.is_enabled("Test floor 15")
  expect tab.is_focused("Test floor 15")
}

test "a slower night says how much slower" {
  tab = open_tab("/")
  win(tab, [15, 21, 24, 26, 27, 28, 29, 30], 29)
  expect verdict(tab)
    == ["Solved before dawn", "The limit is floor 29. You took 4 minutes more than the target."]
  expect stars_won(tab) == "2 of 3 stars"
  expect tab.attribute(css(".plaque"), "transform") == "translate(404 129)"
  tab.click("Next: The Antique")
  expect place(tab) == "The Antique" and tab.count(css(".plaque")) == 0
}

test "a guess can be taken back, and if it isn't, the hotel refutes it" {
  tab = open_tab("/")
  ride_to(tab, [16, 22])
  tab.click("Guess 19")
  tab.click("Keep testing")
  expect tab.count(css(".verdict")) == 0

  tab.click("Guess 19")
  tab.click("Guess anyway")
  expect verdict(tab) == [
    "The hotel disagrees",
    "You named floor 19, but your tests allowed anything from 16 to 21. So the hotel says it's floor 21.",
  ]
  expect tab.count(css(".verdict .rating")) == 0
}

test "a guess is dropped if another tab moves on while it's being confirmed" {
  (first, second) = (open_tab("/"), open_tab("/"))
  first.click("Guess 15")
  ride_to(second, [10])
  first.click("Guess anyway")
  expect first.count(css(".verdict")) == 0
}

test "losing every card ends the night" {
  tab = open_tab("/")
  ride_to(tab, [30, 29, 5])
  expect verdict(tab) == [
    "Out of cards",
    "Your last card is dead, and the limit could still be anything from 0 to 4.",
  ]
  expect tab.count(css(".controls")) == 0 and tab.count(css(".pointer")) == 0
}

test "dawn ends the night" {
  tab = open_tab("/")
  ride_to(tab, [30, 29, 1, 2, 3, 4])
  expect verdict(tab)[0] == "Dawn got there first" and verdict(tab)[1].ends_with("from 4 to 28.")
  expect tab.texts(css(".clock")) == ["6:06 am"]
}

test "the limit can be the lobby" {
  tab = open_tab("/")
  save_night(tab, quickest_hotel(4, 3), [3, 2, 1])
  tab.click("Name the lobby as the limit")
  expect verdict(tab)[1].starts_with("The limit is the lobby.")
  expect tab.texts(css(".leaf.traced .total")) == ["3 min"]
}

test "a limit that's found on the stroke of dawn can't be named" {
  tab = open_tab("/")
  save_night(tab, Hotel { ..quickest_hotel(4, 3), per_trip: 30 }, climb(4))
  expect verdict(tab)
    == ["Dawn got there first", "You tracked the limit down to floor 3, but too late."]
  expect tab.texts(css(".clock")) == ["6:00 am"]
}

test "naming the limit with a double click doesn't also press what appears under it" {
  tab = open_tab("/")
  tab.resize(390, 800)
  save_night(tab, quickest_hotel(4, 3), [3, 2, 1])
  tab.double_click("Name the lobby as the limit")
  expect verdict(tab).first() == "A perfect night"
}

test "with one card and no trip, a guess of the top floor is refuted by the lobby" {
  tab = open_tab("/")
  start_design(tab, quickest_hotel(4, 1))
  expect tab.has_text(css(".masthead"), "with 1 spare.")
  expect tab.name_of(css(".cards")) == "1 card left"

  tab.type("Floor", "4")
  tab.click("Guess 4")
  tab.click("Guess anyway")
  expect verdict(tab)[1]
    == "You named floor 4, but your tests allowed anything from 0 to 4. So the hotel says it's the lobby."
  expect traced(tab) == ["limit 0", "1 ✕", "1 min"]
    and tab.texts(css(".legend li")).has("Your route")
}
