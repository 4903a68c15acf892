// How a date's shift begins and is given up, and what the page calls it.
import test_tabs { BrowserTab, css, open_tab, wait }
import ./daily { Day, hotel_on }
import ./helpers {
  clock_at, figures, guess, is_warning, logged, look_at, open_tonight, pick, place, question,
  ride_to, save_night, save_unheard, set_dials, start_design, win,
}
import ./hotel { Hotel }
import ./samples { february_28, march_1, march_2, tomorrows_hotel, tonights_hotel, tonights_route }

with test_tabs

test "replacing a shift, from any tab, warns and then gives it up" {
  first = open_tonight()
  ride_to(first, [15])
  expect logged(first)[0] == "under way"
  first.click("Start over")
  expect is_warning(first)
  first.click("Keep playing")
  pick(first, "Tonight's hotel")
  expect first.count(css("dialog")) == 0
  expect figures(first)[0] == "70 min" and place(first) == "2027-03-01 · shift"

  second = open_tab("/")
  pick(second, "The Annex")
  expect is_warning(second)
  second.click("Give it up")
  for tab in [first, second] {
    expect logged(tab)[0] == "☆☆☆ gave up"
    pick(tab, "Tonight's hotel")
    expect place(tab) == "2027-03-01 · practice"
  }
}

test "a tab that hasn't heard of a shift still asks before giving it up" {
  (answer, after) = each(("Keep playing", "2027-03-01 · shift"), ("Give it up", "The Annex"))
  (elsewhere, tab) = (open_tonight(), open_tab("/", browser: "phone"))
  ride_to(elsewhere, [15])
  save_unheard(tab, elsewhere.stored(:local, "night"))
  pick(tab, "The Annex")
  expect is_warning(tab)
  tab.click(answer)
  expect place(tab) == after and not is_warning(tab)
}

test "two tabs that begin at once play one shift" {
  (first, second) = (open_tonight(), open_tab("/"))
  first.click("Test floor 15")
  second.type("Floor", "25")
  second.click("Test floor 25")
  wait(5s)
  for tab in [first, second] {
    expect tab.texts(css(".piece")) == ["15"] and place(tab) == "2027-03-01 · shift"
  }
}

test "a design equal to today's hotel is that hotel" {
  set_time_limit(2m)
  (has_guessed, kind, score) =
    each((true, "practice", "☆☆☆ guessed"), (false, "shift", "★★★ 487 min"))
  tab = open_tab("/")
  if has_guessed {
    pick(tab, "Tonight's hotel")
    guess(tab)
    expect tab.is_visible("The best strategy")
  }

  start_design(tab, tonights_hotel)
  expect place(tab) == "2027-03-01 · {kind}"
  win(tab, tonights_route, 15)
  expect logged(tab)[0] == score
}

test "a design that's started before its date, with no move made, can be that date's shift"
    with Clock = clock_at("2027-03-01T23:55:00Z") {
  tab = open_tab("/")
  start_design(tab, tomorrows_hotel)
  expect place(tab) == "Your own hotel"
  wait(10m)
  ride_to(tab, [17])
  expect place(tab) == "2027-03-02 · shift"
}

type Peek = answer | hint | review

test "a night that was begun before its hotel's date, and is seen on it, leaves no try"
    with Clock = clock_at("2027-03-01T23:55:00Z") {
  set_time_limit(2m)
  peek = each(Peek.all)
  tab = open_tab("/")
  start_design(tab, tomorrows_hotel)
  match peek {
    :answer => ride_to(tab, [17])
    :hint => tab.click("Hint")
    :review => ride_to(tab, [38, 37, 5])
  }

  wait(10m)
  expect place(tab) == "2027-03-02 · practice" and tab.count(css(".offer")) == 0
  tab.click("Hotels")
  expect tab.has_text(css(".tonight"), "It's only practice")
  expect tab.texts(css(".logbook .standing"))[0] == "not played"
  tab.click("The Annex")
  if peek == :answer { tab.click("Give it up") }
  tab.reload()
  pick(tab, "Tonight's hotel")
  win(tab, [17, 26, 20, 22, 21], 20)
  expect place(tab) == "2027-03-02 · practice" and tab.count(css(".earned")) == 0
}

test "after midnight, a shift is called by its date" with Clock = clock_at("2027-03-01T23:55:00Z") {
  set_time_limit(2m)
  tab = open_tonight()
  ride_to(tab, [15])
  wait(10m)
  tab.click("Hint")
  expect question(tab)
    == "The try for 2027-03-01 will be lost. Its result will be “took a hint”, and the night will go on as practice."
  tab.click("Keep playing")

  look_at(tab, tonights_hotel)
  expect tab.texts(css(".preview")) == [
    "This is the hotel of your shift for 2027-03-01, so its best strategy is held back until that shift is over.",
  ]

  set_dials(tab, tomorrows_hotel)
  expect tab.texts(css(".preview"))[0].starts_with("This is tonight's hotel")
  tab.click("Close")

  tab.click("Play tonight's hotel")
  expect question(tab) == "The try for 2027-03-01 will be lost, and its result will be “gave up”."
  tab.click("Give it up")
  expect logged(tab, days: 2)[..2] == ["not played", "☆☆☆ gave up"]
  expect place(tab) == "2027-03-02 · shift" and figures(tab)[1] == "310 min"
}

// The question that a button asks.
fn declined(tab: BrowserTab, button: Str) -> Text {
  tab.click(button)
  asked = question(tab)
  tab.click("Keep playing")
  asked
}

// All that the page says of a shift when it could be lost, by each way of losing it.
fn warnings(tab: BrowserTab, hotel: Hotel) -> List<Text> {
  var said = ["Hint", "Start over"].map(button => declined(tab, button))
  tab.click("Hotels")
  tab.type("Cards", "1")
  for button in ["The Annex", "2027-02-25", "Start this night"] { said.push(declined(tab, button)) }

  set_dials(tab, hotel)
  tab.click("Show the best strategy")
  said.push(tab.texts(css(".preview"))[0])
  tab.visit("/?night=2027-02-25")
  said + [question(tab)]
}

test "a shift is called tonight's just when its date is today, and otherwise by that date" {
  set_time_limit(2m)

  // A shift's date can be later than today, if the player has traveled west.
  (day, date) = each(
    (Day(0), "2027-01-01"),
    (february_28, "2027-02-28"),
    (march_1, "2027-03-01"),
    (march_2, "2027-03-02"),
  )
  tab = open_tab("/")
  save_night(tab, hotel_on(day), [10], shift: day)
  for warning in warnings(tab, hotel_on(day)) {
    expect warning.lower_ascii().contains("tonight") == (day == march_1)
    expect day == march_1 or warning.contains(date)
  }
}

test "both questions about today's shift call it tonight's try" {
  tab = open_tonight()
  ride_to(tab, [15])
  expect declined(tab, "Hint")
    == "Tonight's try will be lost. Its result will be “took a hint”, and the night will go on as practice."
  expect declined(tab, "Start over")
    == "Tonight's try will be lost, and the result for 2027-03-01 will be “gave up”."
}

test "a question that's open over midnight keeps its words, and costs only its own date"
    with Clock = clock_at("2027-03-01T23:55:00Z") {
  set_time_limit(2m)
  tab = open_tonight()
  ride_to(tab, [15])
  tab.click("Start over")
  wait(10m)
  expect question(tab)
    == "Tonight's try will be lost, and the result for 2027-03-01 will be “gave up”."
  tab.click("Give it up")
  expect place(tab) == "2027-03-01 · practice"
  expect logged(tab, days: 2)[..2] == ["not played", "☆☆☆ gave up"]
  expect tab.texts(css(".offer")) == ["Play tonight's hotel 2027-03-02 · one try"]
}
