import test_tabs { css, open_tab }
import ./helpers { win }

with test_tabs

test "a one-star night shows one solid star, and a hotel that wasn't played shows none" {
  set_time_limit(2m)
  tab = open_tab("/")
  win(tab, [16, 22, 18, 20, 19], 18)
  expect tab.texts(css(".verdict .rating")) == ["★☆☆"]
  expect tab.name_of(css(".verdict .rating")) == "1 of 3 stars"
  tab.click("Hotels")
  expect tab.texts(css(".venue .rating")) == ["☆☆☆", "★☆☆", "☆☆☆", "☆☆☆", "☆☆☆", "☆☆☆"]
  expect tab.name_of(css(".venue[aria-label='The Grand'] .rating")) == "1 of 3 stars"
}
