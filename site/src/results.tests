import test_tabs { BrowserTab, css, open_tab, wait }
import time
import ./helpers { clock_at, figures, guess, logged, pick, place, ride_to, save_night, win }
import ./logbook { Logbook, Reason, Score }
import ./samples { grand, tonights_route }

with test_tabs

test "the logbook keeps each shift's result and the streaks, and practice changes neither" {
  set_time_limit(3m)
  var tab = open_tab("/")
  pick(tab, "Tonight's hotel")
  win(tab, tonights_route, 15)
  expect tab.texts(css(".shift-result p")) == ["2027-03-01: ★★★ 487 min", "Streak 1 · best 1"]
  tab.click("Try again")
  guess(tab)
  expect tab.count(css(".shift-result")) == 0
  expect logged(tab) == ["★★★ 487 min", "Streak 1 · best 1"]

  tab.close()
  wait(24h)
  tab = open_tab("/")
  expect logged(tab) == ["not played", "Streak 1 · best 1"]
  pick(tab, "2027-03-02")
  win(tab, [17, 26, 20, 22, 21], 20)
  expect tab.texts(css(".shift-result p")) == ["2027-03-02: ★★☆ 312 min", "Streak 2 · best 2"]

  tab.close()
  wait(48h)
  tab = open_tab("/")
  week: List<Text> = ["not played", "not played", "★★☆ 312 min", "★★★ 487 min", "Streak 0 · best 2"]
  expect logged(tab, days: 4) == week
  pick(tab, "2027-03-03")
  win(tab, [12, 17, 13, 14, 15, 16], 15)
  expect figures(tab)[..2] == ["378 min", "378 min"] and place(tab) == "2027-03-03 · practice"
  expect tab.count(css(".earned")) == 0 and logged(tab, days: 4) == week
}

test "a shift that's lost on a trip says why" {
  (floors, score) = each(([30, 29, 5][..], "out of cards"), ([30, 29, 1, 2, 3, 4][..], "too late"))
  tab = open_tab("/")
  pick(tab, "Tonight's hotel")
  ride_to(tab, floors)
  expect logged(tab) == ["☆☆☆ {score}", "Streak 0 · best 0"]
}

test "the logbook has today and the six dates before it" {
  tab = open_tab("/")
  tab.click("Hotels")
  expect tab.texts(css(".logbook .link")) == [
    "2027-03-01", "2027-02-28", "2027-02-27", "2027-02-26", "2027-02-25", "2027-02-24",
    "2027-02-23",
  ]
}

test "the logbook begins with 2027" with Clock = clock_at("2027-01-02T12:00:00Z") {
  tab = open_tab("/")
  tab.click("Hotels")
  expect tab.texts(css(".logbook .link")) == ["2027-01-02", "2027-01-01"]
}

// A logbook with these results, from the eve of a date backward.
fn logbook_before(date: Str, scores: [Score]) -> Logbook {
  day = daily.day_of(time.Date.parse(date) else panic("a date")) else panic("it has a hotel")
  var logbook = Logbook()
  for back, score in reverse scores { logbook.enter(day - 1 - back, score) }
  logbook
}

fn expect_whole(tab: BrowserTab, selector: Str, width: Int) {
  expect not tab.overflows_horizontally(css("html, {selector}"))
  for box in tab.bounding_boxes(css(selector)) {
    expect box.x >= 0.0 and box.x + box.width <= F64(width)
  }
}

test "the offer, the date, the verdict and a full logbook fit a phone"
    with Clock = clock_at("2028-02-29T20:00:00Z") {
  set_time_limit(2m)
  width = each(390, 360)
  tab = open_tab("/")
  tab.resize(width, 740)
  scores = [Score.won(2, 512)] + Reason.all.map(reason => Score.lost(reason))
  save_night(tab, grand, [], logbook: logbook_before("2028-02-29", scores))
  tab.click("Play tonight's hotel")
  expect place(tab) == "2028-02-29 · shift" and figures(tab)[1] == "235 min"
  expect_whole(tab, ".offer, .offer > *, .board, .venue-name", width)
  desk = tab.bounding_box(css(".desk"))
  expect desk.y + desk.height <= 741.0

  ride_to(tab, [31, 30, 5])
  expect_whole(tab, ".verdict, .shift-result, .shift-result > *", width)
  tab.click("Hotels")
  expect tab.count(css(".logbook button", text: "Copy result")) == 7
  expect_whole(tab, ".directory, .venue, .logbook, .logbook div, .logbook button", width)

  // No date is broken over two lines.
  expect tab.bounding_boxes(css(".logbook .link")).all(box => box.height < 30.0)
  tab.click("Tonight's hotel")
  expect place(tab) == "2028-02-29 · practice"
  expect_whole(tab, ".board, .venue-name", width)
  tab.click("Rules")
  expect tab.is_visible("Tonight's hotel gives you one try.")
  expect_whole(tab, ".help", width)
}

test "ten years of stars make one streak" with Clock = clock_at("2037-01-01T20:00:00Z") {
  set_time_limit(2m)
  tab = open_tab("/")
  scores = List.filled(3653, Score.won(3, 300))
  save_night(tab, grand, [], logbook: logbook_before("2037-01-01", scores))
  tab.click("Play tonight's hotel")
  ride_to(tab, [10])
  expect logged(tab) == ["under way", "Streak 3653 · best 3653"]
  guess(tab)
  expect logged(tab) == ["☆☆☆ guessed", "Streak 0 · best 3653"]
}
