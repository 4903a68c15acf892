import test_tabs { css, in_row, open_tab, wait }
import ./helpers { figures, guess, is_asking, logged, pick, place, ride_to, win }
import ./samples { tonights_route }

with test_tabs

// The first line, and the second without the test server's host.
fn lines_of(text: Str?) -> List<Text> {
  [first, address] = (text else panic("something was copied")).lines() else panic("two lines")
  expect address.starts_with("http")
  [first, address.cut_last('/').1 else panic("a path")]
}

test "a result is copied from its verdict or the logbook, with a link to its hotel" {
  set_time_limit(2m)
  var tab = open_tab("/?from=a-friend#top")
  pick(tab, "Tonight's hotel")
  win(tab, tonights_route, 15)
  tab.click("Copy result")
  first = tab.copied()
  expect lines_of(first)
    == ["The Thirtieth Floor Problem, 2027-03-01: ★★★ 487 min, target 487", "?night=2027-03-01"]
  expect tab.is_visible("Copied.")

  tab.close()
  wait(24h)
  tab = open_tab("/")
  pick(tab, "Tonight's hotel")
  win(tab, [17, 26, 20, 22, 21], 20)
  tab.click("Hotels")
  expect tab.count(css(".logbook button", text: "Copy result")) == 2
  tab.click(in_row("2027-03-02", "Copy result"))
  expect lines_of(tab.copied())
    == ["The Thirtieth Floor Problem, 2027-03-02: ★★☆ 312 min, target 310", "?night=2027-03-02"]
  tab.click(in_row("2027-03-01", "Copy result"))
  expect tab.copied() == first
}

type LockedClipboard {}

LockedClipboard is Copier {
  fn write(self, text: Str) -> Copier.write { :refused }
}

test "if the browser won't copy, the text is shown" with Copier = LockedClipboard {} {
  tab = open_tab("/")
  pick(tab, "Tonight's hotel")
  guess(tab)
  tab.click("Copy result")
  expect lines_of(tab.value("Result to copy"))
    == ["The Thirtieth Floor Problem, 2027-03-01: ☆☆☆ guessed, target 487", "?night=2027-03-01"]
  expect not tab.is_visible("Copied.")
  tab.click("Done")
  expect tab.count(css("dialog")) == 0
}

test "a link is like picking that date's hotel, and acts once" {
  tab = open_tab("/")
  ride_to(tab, [16])
  tab.visit("/?night=2027-01-01")
  expect is_asking(tab)
  if each(true, false) { tab.click("Keep playing") }
  tab.reload()
  expect tab.count(css("dialog")) == 0 and place(tab) == "The Grand" and figures(tab)[0] == "36 min"

  tab.visit("/?night=2027-01-01")
  tab.click("Give it up")
  expect place(tab) == "2027-01-01 · practice" and tab.count(css(".story")) == 20
  expect tab.texts(css(".tariff strong")) == ["18 min", "1 min", "11 min"]
  ride_to(tab, [11])
  tab.reload()
  expect tab.count(css("dialog")) == 0 and figures(tab) == ["51 min", "172 min", "202 min"]
}

test "today's link opens the shift, and leaves it alone once it's under way" {
  tab = open_tab("/?night=2027-03-01")
  expect tab.address() == "/" and tab.has_text(css(".narration"), "You get one try.")
  ride_to(tab, [15])
  other = open_tab("/?night=2027-03-01")
  expect other.count(css("dialog")) == 0 and figures(other)[0] == "70 min"
  other.visit("/?night=2027-02-28")
  expect other.has_text(css(".confirm"), "Tonight's try will be lost")
  expect logged(tab)[0] == "under way"
}

test "a link that can't be opened says why, and changes nothing" {
  (date, reason) = each(
    ("2027-03-02", "2027-03-02 is still in the future here"),
    ("9999-12-31", "9999-12-31 is still in the future here"),
    ("2026-12-31", "there are no hotels before 2027-01-01"),
    ("2027-02-30", "its date can't be read"),
    ("soon", "its date can't be read"),
    ("%E0%", "its date can't be read"),
    ("", "its date can't be read"),
  )

  tab = open_tab("/?night=2027-01-01")
  ride_to(tab, [11])
  saved = tab.stored(:local, "night")
  tab.visit("/?night={date}")
  expect tab.is_visible("That link can't be opened: {reason}.") and tab.count(css("dialog")) == 0
  expect tab.stored(:local, "night") == saved and figures(tab)[0] == "51 min"
  tab.reload()
  expect not tab.screen().contains("That link")
}
