import test_tabs { BrowserTab, css, open_tab }
import ./helpers { save_night, win }
import ./samples { grand }

with test_tabs

test "a one-star night shows one solid star, and a hotel that wasn't played shows none" {
  set_time_limit(2m)
  tab = open_tab("/")
  win(tab, [16, 22, 18, 20, 19], 18)
  expect tab.texts(css(".verdict .rating")) == ["★☆☆"]
  expect tab.name_of(css(".verdict .rating")) == "1 of 3 stars"
  tab.click("Hotels")
  expect tab.texts(css(".venue .rating")) == ["☆☆☆", "★☆☆", "☆☆☆", "☆☆☆", "☆☆☆", "☆☆☆"]
  expect tab.name_of(css(".venue[aria-label='The Grand'] .rating")) == "1 of 3 stars"
}

test "whatever a night earns, the solid stars on the page are just those" {
  set_time_limit(2m)
  (route, limit, stars) = each(
    ([16, 22, 18, 19, 20, 21][..], 20, 3),
    ([15, 21, 24, 26, 27, 28, 29, 30][..], 29, 2),
    ([16, 22, 18, 20, 19][..], 18, 1),
  )

  tab = open_tab("/")
  save_night(tab, grand, route)
  tab.click("Name floor {limit} as the limit")
  expect stars_on_page(tab) == (stars, 3 - stars)

  // The directory adds The Grand's again, and five hotels that have none.
  tab.click("Hotels")
  expect stars_on_page(tab) == (2 * stars, 2 * (3 - stars) + 5 * 3)
}

// How many solid stars and hollow ones there are, wherever they're shown.
fn stars_on_page(tab: BrowserTab) -> (Int, Int) {
  text = tab.texts(css("main"))[0]
  (text.split_text("★").list().size - 1, text.split_text("☆").list().size - 1)
}
