import test_tabs { css, open_tab }
import ./catalog { Venue }
import ./helpers { figures, perfect_route, save_night }
import ./hotel { Hotel }

with test_tabs

const slowest = Hotel { floors: 40, cards: 1, per_floor: 3, per_trip: 60, per_return: 60 }

fn climb(top: Int) -> List<Int> { List.filled_by(top, index => index + 1) }

test "the timeline cuts no number in a long night, and shows them all in a short one" {
  tab = open_tab("/")
  tab.resize(1280, 800)
  save_night(tab, slowest, climb(12))
  expect figures(tab)[0] == "756 min" and tab.count(css(".piece")) == 12
  expect not tab.overflows_horizontally(css(".piece"))

  save_night(tab, Venue.grand.hotel(), perfect_route)
  expect tab.texts(css(".piece")) == ["16", "22", "18", "19", "20", "21"]
}
