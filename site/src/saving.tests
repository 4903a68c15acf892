// What's saved of a night: reloads, other tabs, full storage and older versions.
import test_tabs { BrowserTab, css, open_blank_tab, open_tab, wait }
import ./catalog { Venue }
import ./helpers { figures, night_text, place, ride_to, save_night, save_unheard, stars_shown }
import ./samples { grand, perfect_route }

with test_tabs

test "a reload doesn't bring a card back" {
  tab = open_tab("/")
  ride_to(tab, [16, 22])
  tab.reload()
  expect figures(tab)[0] == "94 min" and tab.texts(css(".key-card.dead")) == ["1"]
}

test "two tabs that ride at once end up on the same night" {
  (first, second) = (open_tab("/"), open_tab("/"))
  first.type("Floor", "16")
  first.click("Test floor 16")
  wait(300ms)
  second.type("Floor", "25")
  second.click("Test floor 25")
  wait(5s)
  expect first.texts(css(".piece")) == ["16"] and second.texts(css(".piece")) == ["16"]
}

test "a tab that hasn't heard of a dead card or a hint doesn't undo them" {
  tab = open_tab("/")
  ride_to(tab, [16])
  elsewhere = night_text(grand, [16, 22], is_practice: true)
  save_unheard(tab, elsewhere)
  ride_to(tab, [20])
  expect tab.texts(css(".key-card.dead")) == ["1"] and tab.texts(css(".piece")) == ["16", "22"]
  expect place(tab) == "The Grand · practice"

  // It has caught up, and can play on.
  ride_to(tab, [18])
  expect tab.texts(css(".piece")) == ["16", "22", "18"]
}

type Move = ride | hint | guess | name | go_back

// Opens a night in which this move can be made.
fn ready_for(move: Move) -> BrowserTab {
  tab = open_tab("/")
  floors = match move {
    :ride | :hint | :guess => [16]
    :name => copy perfect_route
    :go_back => [30, 29, 5]
  }

  save_night(tab, grand, floors)
  tab
}

fn make(tab: BrowserTab, move: Move) {
  match move {
    :ride => ride_to(tab, [20])
    :hint => tab.click("Hint")
    :guess => {
      tab.click("Guess 23")
      tab.click("Guess anyway")
    }
    :name => tab.click("Name floor 20 as the limit")
    :go_back => tab.click("Play again from trip 3")
  }
}

test "a move in a tab that's behind changes nothing, and the tab catches up" {
  set_time_limit(2m)
  move = each(Move.all)
  tab = ready_for(move)
  elsewhere = night_text(Venue.annex.hotel(), [7, 10])
  save_unheard(tab, elsewhere)
  make(tab, move)
  expect tab.stored(:local, "night") == elsewhere and tab.stored(:local, "records") is none

  shown = tab.screen()
  tab.reload()
  expect shown == tab.screen()
}

test "starting over works even in a tab that's behind" {
  tab = open_tab("/")
  save_unheard(tab, night_text(Venue.annex.hotel(), [7, 10]))
  tab.click("Start over")
  expect tab.stored(:local, "night") == night_text(grand, [])
}

test "the game goes on when nothing can be saved" {
  tab = open_tab("/")
  tab.set_storage_full(true)
  ride_to(tab, [16, 22])
  expect figures(tab)[0] == "94 min"
}

test "the game goes on when storage fills up in the middle of a night" {
  tab = open_tab("/")
  ride_to(tab, [16])
  tab.set_storage_full(true)
  ride_to(tab, [22, 18])
  tab.set_storage_full(false)
  ride_to(tab, [19])
  tab.reload()
  expect tab.texts(css(".piece")) == ["16", "22", "18", "19"]
}

test "a saved night that makes no sense is dropped" {
  tab = open_tab("/")
  tab.store(:local, "night", `{"hotel": {"floors": 900}, "floors": [99]}`)
  tab.reload()
  expect figures(tab) == ["0 min", "226 min", "256 min"]
  ride_to(tab, [16])
  tab.reload()
  expect figures(tab)[0] == "36 min"
}

test "a saved night with free trips gives way to The Grand, and the stars are kept" {
  tab = open_blank_tab()
  tab.store(:local, "records", `{"stars":{"grand":3}}`)
  tab.store(
    :local,
    "night",
    `{"hotel":{"floors":12,"cards":2,"per_floor":0,"per_trip":0,"per_return":10},"floors":[12],"is_practice":false}`,
  )
  tab.visit("/")
  expect figures(tab) == ["0 min", "226 min", "256 min"]
  expect place(tab) == "The Grand"
  expect tab.attribute(css(".cards"), "aria-label") == "3 cards left"
  expect stars_shown(tab, "The Grand") == "3 of 3 stars"

  ride_to(tab, [16])
  tab.reload()
  expect figures(tab)[0] == "36 min" and stars_shown(tab, "The Grand") == "3 of 3 stars"
}

test "a night that an earlier version saved opens, so long as its trips cost time" {
  (per_trip, per_floor, spent) = each((1, 0, 1), (0, 1, 1), (20, 1, 21))
  tab = open_blank_tab()
  hotel = "\{\"floors\":12,\"cards\":2,\"per_floor\":{per_floor},\"per_trip\":{per_trip},\"per_return\":0}"
  tab.store(:local, "night", "\{\"hotel\":{hotel},\"floors\":[1],\"is_practice\":true}")
  tab.visit("/")
  expect figures(tab)[0] == "{spent} min"
  expect place(tab) == "Your own hotel · practice"
}
