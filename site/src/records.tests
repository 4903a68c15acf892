import test_tabs { css, open_tab }
import ./helpers { figures, pick, save_night, stars_shown, win }
import ./samples { grand, perfect_route }

with test_tabs

test "a hotel keeps the most stars that were earned in it" {
  set_time_limit(2m)
  tab = open_tab("/")
  tab.click("Guess 15")
  tab.click("Guess anyway")
  expect stars_shown(tab, "The Grand") == "0 of 3 stars"

  tab.click("Try again")
  win(tab, perfect_route, 20)
  tab.click("Try again")
  win(tab, [10, 20, 14, 11, 12, 13], 12)
  tab.reload()
  expect stars_shown(tab, "The Grand") == "3 of 3 stars"
  expect stars_shown(tab, "The Annex") == "0 of 3 stars"
}

test "stars don't fall when nothing can be saved" {
  set_time_limit(2m)
  tab = open_tab("/")
  tab.set_storage_full(true)
  win(tab, perfect_route, 20)
  expect stars_shown(tab, "The Grand") == "3 of 3 stars"
  tab.click("Try again")
  win(tab, [10, 20, 14, 11, 12, 13], 12)
  expect stars_shown(tab, "The Grand") == "3 of 3 stars"
}

test "stars that two tabs earn are added to those that were saved before" {
  set_time_limit(2m)
  (first, second) = (open_tab("/"), open_tab("/"))
  first.store(:local, "records", `{"stars": {"spire": 2, "grand": 1}}`)
  save_night(first, grand, perfect_route)
  first.click("Name floor 20 as the limit")
  save_night(second, Venue.annex.hotel(), [7, 10, 8, 9])
  second.click("Name floor 8 as the limit")
  for tab in [first, second] {
    tab.click("Hotels")
    expect tab.count(css(".venue .earned")) == 3 + 3 + 2
  }

  expect first.stored(:local, "records") == `{"stars":{"spire":2,"grand":3,"annex":3}}`
}

test "a night that earns nothing leaves the saved stars alone, even if they can't be read" {
  tab = open_tab("/")
  tab.store(:local, "records", `{"stars": "from a later version"}`)
  tab.click("Guess 15")
  tab.click("Guess anyway")
  expect tab.stored(:local, "records") == `{"stars": "from a later version"}`
}

test "The Spire has no next hotel, and keeps two stars after a night of one" {
  set_time_limit(2m)
  tab = open_tab("/")
  pick(tab, "The Spire")
  win(tab, [16, 26, 31, 28, 27], 26)
  expect figures(tab)[..2] == ["327 min", "312 min"]
    and tab.texts(css(".verdict .rating")) == ["★★☆"]
  expect tab.texts(css(".verdict button")) == ["Compare with the best strategy", "Try again"]

  tab.click("Try again")
  win(tab, [16, 27, 20, 22, 24, 23], 22)
  expect figures(tab)[0] == "328 min" and tab.texts(css(".verdict .rating")) == ["★☆☆"]
  tab.click("Hotels")
  expect tab.texts(css(".venue[aria-label='The Spire'] .rating")) == ["★★☆"]
}
