import test_tabs { BrowserTab, css, open_blank_tab, open_tab, wait }
import ./helpers { clock_at, figures, logged, pick, place, ride_to, stars_won, win }
import ./samples { perfect_route, tonights_route }

with test_tabs

test "opening tonight's hotel is free, its first night is the shift, and the rest are practice" {
  set_time_limit(2m)
  again = each("Try again", "Start over", "Play again from trip 1")
  tab = open_tab("/")
  for title in ["Tonight's hotel", "The Annex", "Tonight's hotel"] { pick(tab, title) }
  expect place(tab) == "2027-03-01 · shift" and figures(tab) == ["0 min", "487 min", "517 min"]
  ride_to(tab, [15, 21])
  tab.reload()
  expect place(tab) == "2027-03-01 · shift" and figures(tab)[0] == "201 min"
  win(tab, [17, 16], 15)
  expect stars_won(tab) == "3 of 3 stars"
  tab.click("Hotels")
  expect tab.count(css(".venue .rating")) == 6 and tab.count(css(".venue .earned")) == 0
  tab.click("Close")

  tab.click(again)
  expect place(tab) == "2027-03-01 · practice"
  win(tab, tonights_route, 15)
  expect tab.has_text(css(".verdict"), "This was practice.") and tab.count(css(".rating")) == 0
}

// Picks tonight's hotel at 23:58 on 2027-03-01, when it's still afternoon in UTC.
fn late_in_tokyo() -> BrowserTab {
  tab = open_blank_tab()
  tab.set_time_zone("Asia/Tokyo")
  tab.visit("/")
  wait(5h + 58m)
  pick(tab, "Tonight's hotel")
  tab
}

test "a shift belongs to the date of its first move, however late it's finished" {
  set_time_limit(2m)
  tab = late_in_tokyo()
  ride_to(tab, [15])
  tab.click("Hotels")
  wait(110s)
  expect tab.has_text(css(".tonight"), "30 floors")
  wait(10s)
  expect tab.has_text(css(".tonight"), "38 floors")
  wait(3m)
  expect tab.texts(css(".standing"))[..2] == ["not played", "under way"]
  tab.click("2027-03-01")
  expect place(tab) == "2027-03-01 · shift" and figures(tab)[0] == "70 min"
  win(tab, [21, 17, 16], 15)
  expect stars_won(tab) == "3 of 3 stars"
  expect logged(tab, days: 2) == ["not played", "★★★ 487 min", "Streak 1 · best 1"]
  pick(tab, "Tonight's hotel")
  expect place(tab) == "2027-03-02 · shift"
}

test "a night whose first move comes after midnight is practice" {
  tab = late_in_tokyo()
  wait(5m)
  expect place(tab) == "2027-03-01 · practice"
  ride_to(tab, [15])
  expect place(tab) == "2027-03-01 · practice"
  expect logged(tab, days: 2) == ["not played", "not played", "Streak 0 · best 0"]
}

test "before 2027 there's no hotel for tonight, and the six hotels still give stars"
    with Clock = clock_at("2026-12-31T20:00:00Z") {
  set_time_limit(2m)
  tab = open_tab("/")
  win(tab, perfect_route, 20)
  tab.click("Hotels")
  expect tab.count(css(".venue")) == 6 and tab.count(css(".venue .earned")) == 3
  expect not tab.screen().lower_ascii().contains("tonight's hotel")
}

test "the main screen offers tonight's hotel until the shift begins, and again at midnight" {
  tab = late_in_tokyo()
  pick(tab, "The Grand")
  ride_to(tab, [16])
  expect tab.texts(css(".offer")) == ["Play tonight's hotel 2027-03-01 · one try"]
  tab.click("Play tonight's hotel")
  tab.click("Give it up")
  expect place(tab) == "2027-03-01 · shift" and tab.is_visible("Play tonight's hotel")
  expect tab.has_text(css(".narration"), "You get one try.")
  ride_to(tab, [15])
  expect not tab.screen().contains("one try")
  tab.click("Start over")
  tab.click("Give it up")
  expect not tab.screen().contains("one try")
  wait(2m)
  expect tab.texts(css(".offer")) == ["Play tonight's hotel 2027-03-02 · one try"]
  expect not tab.has_text(css(".narration"), "one try")
}
