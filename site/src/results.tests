import test_tabs { css, open_tab, wait }
import ./helpers { clock_at, figures, guess, logged, pick, place, ride_to, tonights_route, win }

with test_tabs

test "the logbook keeps each shift's result and the streaks, and practice changes neither" {
  set_time_limit(3m)
  var tab = open_tab("/")
  pick(tab, "Tonight's hotel")
  win(tab, tonights_route, 15)
  expect tab.texts(css(".shift-result p")) == ["2027-03-01: ★★★ 487 min", "Streak 1 · best 1"]
  tab.click("Try again")
  guess(tab)
  expect tab.count(css(".shift-result")) == 0
  expect logged(tab) == ["★★★ 487 min", "Streak 1 · best 1"]

  tab.close()
  wait(24h)
  tab = open_tab("/")
  expect logged(tab) == ["not played", "Streak 1 · best 1"]
  pick(tab, "2027-03-02")
  win(tab, [17, 26, 20, 22, 21], 20)
  expect tab.texts(css(".shift-result p")) == ["2027-03-02: ★★☆ 312 min", "Streak 2 · best 2"]

  tab.close()
  wait(48h)
  tab = open_tab("/")
  week: List<Text> = ["not played", "not played", "★★☆ 312 min", "★★★ 487 min", "Streak 0 · best 2"]
  expect logged(tab, days: 4) == week
  pick(tab, "2027-03-03")
  win(tab, [12, 17, 13, 14, 15, 16], 15)
  expect figures(tab)[..2] == ["378 min", "378 min"] and place(tab) == "2027-03-03 · practice"
  expect tab.count(css(".earned")) == 0 and logged(tab, days: 4) == week
}

test "a shift that's lost on a trip says why" {
  (floors, score) = each(([30, 29, 5][..], "out of cards"), ([30, 29, 1, 2, 3, 4][..], "too late"))
  tab = open_tab("/")
  pick(tab, "Tonight's hotel")
  ride_to(tab, floors)
  expect logged(tab) == ["☆☆☆ {score}", "Streak 0 · best 0"]
}

test "the logbook has today and the six dates before it" {
  tab = open_tab("/")
  tab.click("Hotels")
  expect tab.texts(css(".logbook .link")) == [
    "2027-03-01", "2027-02-28", "2027-02-27", "2027-02-26", "2027-02-25", "2027-02-24",
    "2027-02-23",
  ]
}

test "the logbook begins with 2027" with Clock = clock_at("2027-01-02T12:00:00Z") {
  tab = open_tab("/")
  tab.click("Hotels")
  expect tab.texts(css(".logbook .link")) == ["2027-01-02", "2027-01-01"]
}
