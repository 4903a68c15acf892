import test_tabs { css, open_tab }
import ./helpers { log_column, ride_to, slow_night }

with test_tabs

test "the log says what each trip took, and what it lost" {
  tab = slow_night()
  expect log_column(tab, "tested") == ["10 ✓", "20 ✕", "14 ✕", "11 ✓", "12 ✓", "13 ✕"]
  expect log_column(tab, "minutes") == ["30 min", "60 min", "58 min", "31 min", "21 min", "44 min"]
  expect log_column(tab, "best") == ["16", "19", "14", "11", "12", "13"]
  expect log_column(tab, "lost") == ["16 min", "2 min", "–", "–", "–", "–"]
  expect tab.texts(css(".lesson h3")) == ["Trip 1: why floor 16?"]
  expect tab.has_text(css(".moral"), "Floor 10 lost you 16 minutes. The hotel spared the card")
  tab.click("Trip 2")
  expect tab.has_text(css(".moral"), "Floor 20 lost you 2 minutes. The hotel killed the card")
  expect tab.attribute(css(".options .you"), "transform") == "translate(238 0)"
  expect tab.attribute(css(".options .best"), "transform") == "translate(220 0)"
}

test "a night without cards opens at the trip that lost the last one" {
  tab = open_tab("/")
  ride_to(tab, [30, 29, 5])
  expect log_column(tab, "lost").last() == "the night"
  expect tab.texts(css(".lesson h3")) == ["Trip 3: why floor 1?"]
  expect tab.count(css(".option .stranded")) == 27
}
