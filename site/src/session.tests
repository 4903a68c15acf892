// Riding, going back, and giving a night up.
import test_tabs { css, open_tab, wait }
import ./catalog { Venue }
import ./helpers { figures, is_asking, pick, place, ride_to, save_night, stars_won, win }
import ./samples { grand, perfect_route }

with test_tabs

test "pressing twice makes one trip" {
  tab = open_tab("/")
  tab.click("Test floor 15")
  tab.click("One floor up")
  tab.click("Test floor 15")
  wait(5s)
  expect tab.texts(css(".piece")) == ["15"]
}

test "starting over during a ride calls it off" {
  tab = open_tab("/")
  ride_to(tab, [16])
  tab.click("Test floor 23")
  tab.click("Start over")
  tab.click("Give it up")
  wait(5s)
  expect figures(tab)[0] == "0 min"
  ride_to(tab, [10])
  expect figures(tab)[0] == "30 min"
}

test "going back keeps the trips before that one, as practice" {
  tab = open_tab("/")
  ride_to(tab, [30, 29, 5])
  tab.click("Play again from trip 3")
  expect tab.texts(css(".piece")) == ["30", "29"] and figures(tab)[0] == "178 min"
  expect place(tab) == "The Grand · practice"
  expect tab.count(css(".review")) == 0 and tab.is_focused("Test floor 1")
}

test "going back to the first trip is a fresh night" {
  tab = open_tab("/")
  ride_to(tab, [30, 29, 5])
  tab.click("Trip 1")
  tab.click("Play again from trip 1")
  expect figures(tab)[0] == "0 min" and place(tab) == "The Grand"
}

test "a night that's won after going back earns no stars" {
  set_time_limit(2m)
  tab = open_tab("/")
  save_night(tab, grand, perfect_route[..5])
  tab.click("Guess 21")
  tab.click("Guess anyway")
  tab.click("Trip 5")
  tab.click("Play again from trip 5")
  win(tab, perfect_route[4..], 20)
  expect tab.texts(css(".verdict h2")) == ["A perfect night"] and tab.count(css(".rating")) == 0
  expect tab.stored(:local, "records") is none
}

test "a night that's under way is given up only if the player agrees" {
  set_time_limit(2m)
  tab = open_tab("/")
  ride_to(tab, [16, 22])
  shown = tab.screen()
  expect figures(tab)[0] == "94 min" and tab.has_text(css(".narration"), "floor 16 to floor 21")

  pick(tab, "The Grand")
  expect tab.screen() == shown

  tab.click("Start over")
  expect is_asking(tab)
  tab.click("Keep playing")
  expect tab.screen() == shown

  pick(tab, "The Annex")
  expect is_asking(tab)
  tab.press("escape")
  tab.click("Close")
  expect tab.screen() == shown
  tab.reload()
  expect tab.screen() == shown

  pick(tab, "The Annex")
  tab.click("Give it up")
  expect figures(tab) == ["0 min", "128 min", "158 min"] and tab.count(css(".directory")) == 0
}

test "a night is under way from its first trip until it ends" {
  set_time_limit(2m)
  tab = open_tab("/")
  tab.click("Hint")
  tab.click("Start over")
  expect not is_asking(tab) and place(tab) == "The Grand"

  ride_to(tab, [30, 29, 5])
  pick(tab, "The Grand")
  expect not is_asking(tab) and figures(tab)[0] == "0 min"

  ride_to(tab, perfect_route)
  tab.click("Start over")
  tab.click("Keep playing")
  tab.click("Name floor 20 as the limit")
  expect stars_won(tab) == "3 of 3 stars"
}

test "a design asks first too, unless it's the hotel that's being played" {
  tab = open_tab("/")
  ride_to(tab, [16])
  shown = tab.screen()
  tab.click("Hotels")
  tab.click("Start this night")
  expect tab.screen() == shown

  tab.click("Hotels")
  tab.type("Minutes at the desk", "11")
  tab.click("Start this night")
  tab.click("Keep playing")
  expect figures(tab)[0] == "36 min" and tab.value("Minutes at the desk") == "11"
  tab.click("Start this night")
  tab.click("Give it up")
  expect figures(tab)[0] == "0 min" and place(tab) == "Your own hotel"
}

test "declining keeps the hint, and Escape closes only the question" {
  tab = open_tab("/")
  tab.resize(390, 800)
  ride_to(tab, [16])
  tab.click("Hint")
  shown = tab.screen()
  pick(tab, "The Annex")
  question = tab.bounding_box(css(".confirm"))
  expect question.x >= 0.0 and question.x + question.width <= 390.0
  tab.press("escape")
  expect not is_asking(tab) and tab.is_focused("The Annex")
  tab.press("escape")
  expect tab.screen() == shown
}

test "a ride goes on behind the question, and either answer still stands" {
  (answer, spent) = each(("Keep playing", "94 min"), ("Give it up", "0 min"))
  tab = open_tab("/")
  ride_to(tab, [16])
  tab.type("Floor", "22")
  tab.click("Test floor 22")
  tab.click("Start over")
  wait(2s)
  tab.click(answer)
  expect not is_asking(tab) and figures(tab)[0] == spent
}

test "agreeing to give up one night doesn't give up another tab's new one" {
  (venue, floor) = each((Venue.grand, 16), (Venue.annex, 7))
  (first, second) = (open_tab("/"), open_tab("/"))
  ride_to(first, [7])
  first.click("Start over")
  save_night(second, venue.hotel(), [floor])
  elsewhere = second.stored(:local, "night")
  first.click("Give it up")
  expect is_asking(first) and first.stored(:local, "night") == elsewhere
  wait(1s)
  first.click("Keep playing")
  expect not is_asking(first) and first.stored(:local, "night") == elsewhere
}
