import random
import test_tabs { BrowserTab, css, open_tab }
import ./catalog { Venue }
import ./helpers {
  figures, has_dials_at, is_asking, pick, place, ride_to, save_night, set_dials, stars_shown,
  start_design, win,
}
import ./samples { climb, grand, perfect_route }

with test_tabs

test "each hotel has its own target" {
  tab = open_tab("/")
  targets = [
    ("The Annex", 128),
    ("The Antique", 390),
    ("The Ministry", 330),
    ("The Interview", 240),
    ("The Spire", 312),
    ("The Grand", 226),
  ]

  for (title, target) in targets {
    pick(tab, title)
    expect figures(tab) == ["0 min", "{target} min", "{target + 30} min"]
    expect place(tab) == title
  }
}

test "a hotel of your own charges what it was designed to" {
  tab = open_tab("/")
  tab.click("Hotels")
  tab.type("Floors", "10")
  tab.type("Cards", "1")
  tab.type("Minutes a trip", "5")
  tab.type("Minutes a floor", "2")
  tab.type("Minutes at the desk", "7")
  expect tab.is_visible("The target would be 97 minutes.")
  tab.click("Start this night")
  expect tab.count(css(".story")) == 10 and tab.count(css(".key-card")) == 1
  expect tab.texts(css(".tariff strong")) == ["5 min", "2 min", "7 min"]
  ride_to(tab, climb(10))
  expect figures(tab) == ["97 min", "97 min", "127 min"]
}

test "closing the directory keeps the night, whatever was half designed" {
  tab = open_tab("/")
  ride_to(tab, [16])
  tab.click("Hotels")
  tab.type("Floors", "10")
  tab.press("escape")
  expect tab.count(css(".story")) == 30 and figures(tab)[0] == "36 min"
}

test "a hotel keeps the most stars that were earned in it" {
  set_time_limit(2m)
  tab = open_tab("/")
  tab.click("Guess 15")
  tab.click("Guess anyway")
  expect stars_shown(tab, "The Grand") == "0 of 3 stars"

  tab.click("Try again")
  win(tab, perfect_route, 20)
  tab.click("Try again")
  win(tab, [10, 20, 14, 11, 12, 13], 12)
  tab.reload()
  expect stars_shown(tab, "The Grand") == "3 of 3 stars"
  expect stars_shown(tab, "The Annex") == "0 of 3 stars"
}

test "stars don't fall when nothing can be saved" {
  set_time_limit(2m)
  tab = open_tab("/")
  tab.set_storage_full(true)
  win(tab, perfect_route, 20)
  expect stars_shown(tab, "The Grand") == "3 of 3 stars"
  tab.click("Try again")
  win(tab, [10, 20, 14, 11, 12, 13], 12)
  expect stars_shown(tab, "The Grand") == "3 of 3 stars"
}

test "stars that two tabs earn are added to those that were saved before" {
  set_time_limit(2m)
  (first, second) = (open_tab("/"), open_tab("/"))
  first.store(:local, "records", `{"stars": {"spire": 2, "grand": 1}}`)
  save_night(first, grand, perfect_route)
  first.click("Name floor 20 as the limit")
  save_night(second, Venue.annex.hotel(), [7, 10, 8, 9])
  second.click("Name floor 8 as the limit")
  for tab in [first, second] {
    tab.click("Hotels")
    expect tab.count(css(".venue .earned")) == 3 + 3 + 2
  }

  expect first.stored(:local, "records") == `{"stars":{"spire":2,"grand":3,"annex":3}}`
}

test "a night that earns nothing leaves the saved stars alone, even if they can't be read" {
  tab = open_tab("/")
  tab.store(:local, "records", `{"stars": "from a later version"}`)
  tab.click("Guess 15")
  tab.click("Guess anyway")
  expect tab.stored(:local, "records") == `{"stars": "from a later version"}`
}

test "a design with free trips is refused, but either charge alone may be 0" {
  (per_trip, per_floor, target) = each((1, 0, 22), (0, 1, 34))
  hotel = Hotel { floors: 12, cards: 2, per_floor, per_trip, per_return: 10 }
  tab = open_tab("/")
  tab.click("Hotels")
  set_dials(tab, hotel)
  for dial in ["Minutes a trip", "Minutes a floor"] { tab.type(dial, "0") }
  expect tab.texts(css(".designer footer p"))
    == ["Every trip has to cost time. Charge at least a minute a trip, or a minute a floor."]
  expect tab.is_disabled("Start this night")
  tab.press_in("Minutes at the desk", "enter")
  expect tab.count(css(".directory")) == 1 and tab.stored(:local, "night") is none

  set_dials(tab, hotel)
  expect tab.texts(css(".designer footer p")) == ["The target would be {target} minutes."]
  tab.press_in("Minutes at the desk", "enter")
  expect figures(tab) == ["0 min", "{target} min", "{target + 30} min"]
}

test "the designer opens on the last design that was started" {
  design = Hotel { floors: 10, cards: 1, per_floor: 2, per_trip: 5, per_return: 7 }
  tab = open_tab("/")
  start_design(tab, design)
  pick(tab, "The Annex")
  tab.click("Hotels")
  tab.type("Floors", "20")
  tab.click("Close")
  tab.reload()
  tab.click("Hotels")
  expect has_dials_at(tab, design) and tab.is_visible("The target would be 97 minutes.")
}

type Errand = design | half_design | pick_hotel | start_over | ride | reload

// Answers the question, which has to be asked just when a night is under way.
fn is_started(tab: BrowserTab, is_under_way: Bool, agrees: Bool) -> Bool {
  expect is_asking(tab) == is_under_way
  if is_under_way {
    tab.click(if agrees { "Give it up" } else { "Keep playing" })
  }

  agrees or not is_under_way
}

test "whatever the player does, only starting a design changes the one that's remembered" {
  set_time_limit(3m)
  var rng = random.new(each(0..4))
  tab = open_tab("/")
  venues = [Venue.grand, Venue.annex]

  // One of the designs is also one of the game's own hotels.
  designs = [Hotel { ..grand, cards: 2 }, Venue.annex.hotel()]
  var playing = grand, is_under_way = false
  var remembered: Hotel? = none
  for _ in 0..25 {
    errand = Errand.all[rng.below(Errand.all.size)]
    (choice, agrees) = (rng.below(2), rng.below(2) == 0)
    match errand {
      :design | :pick_hotel => {
        next = if errand == :design { designs[choice] } else { venues[choice].hotel() }
        tab.click("Hotels")
        if errand == :design { set_dials(tab, next) }
        tab.click(if errand == :design { "Start this night" } else { venues[choice].title })
        if not (is_under_way and next == playing) {
          if is_started(tab, is_under_way, agrees) {
            (playing, is_under_way) = (next, false)
            if errand == :design { remembered = next }
          } else {
            tab.click("Close")
          }
        }
      }
      :half_design => {
        tab.click("Hotels")
        tab.type("Floors", "20")
        tab.click("Close")
      }
      :start_over => {
        tab.click("Start over")
        if is_started(tab, is_under_way, agrees) { is_under_way = false }
      }
      :ride => if not is_under_way {
        ride_to(tab, [2])
        is_under_way = true
      }
      :reload => tab.reload()
    }

    expect tab.count(css(".piece")) == if is_under_way { 1 } else { 0 }
    tab.click("Hotels")
    expect has_dials_at(tab, remembered else playing)
    tab.click("Close")
  }
}
