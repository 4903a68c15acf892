import test_tabs { BrowserTab, css, in_row, open_tab, wait }
import ./helpers { guess, pick, tonights_route, win }

with test_tabs

// The first line, and the second without the test server's host.
fn lines_of(text: Str?) -> List<Text> {
  [first, address] = (text else panic("something was copied")).lines() else panic("two lines")
  expect address.starts_with("http")
  [first, address.cut_last('/').1 else panic("a path")]
}

test "a result is copied from its verdict or the logbook, with a link to its hotel" {
  set_time_limit(2m)
  var tab = open_tab("/?from=a-friend#top")
  pick(tab, "Tonight's hotel")
  win(tab, tonights_route, 15)
  tab.click("Copy result")
  first = tab.copied()
  expect lines_of(first)
    == ["The Thirtieth Floor Problem, 2027-03-01: ★★★ 487 min, target 487", "?night=2027-03-01"]
  expect tab.is_visible("Copied.")

  tab.close()
  wait(24h)
  tab = open_tab("/")
  pick(tab, "Tonight's hotel")
  win(tab, [17, 26, 20, 22, 21], 20)
  tab.click("Hotels")
  expect tab.count(css(".logbook button", text: "Copy result")) == 2
  tab.click(in_row("2027-03-02", "Copy result"))
  expect lines_of(tab.copied())
    == ["The Thirtieth Floor Problem, 2027-03-02: ★★☆ 312 min, target 310", "?night=2027-03-02"]
  tab.click(in_row("2027-03-01", "Copy result"))
  expect tab.copied() == first
}

type LockedClipboard {}

LockedClipboard is Copier {
  fn write(self, text: Str) -> Copier.write { :refused }
}

test "if the browser won't copy, the text is shown" with Copier = LockedClipboard {} {
  tab = open_tab("/")
  pick(tab, "Tonight's hotel")
  guess(tab)
  tab.click("Copy result")
  expect lines_of(tab.value("Result to copy"))
    == ["The Thirtieth Floor Problem, 2027-03-01: ☆☆☆ guessed, target 487", "?night=2027-03-01"]
  expect not tab.is_visible("Copied.")
  tab.click("Done")
  expect tab.count(css("dialog")) == 0
}
