import test_tabs { open_tab }
import ./helpers { figures, ride_to }

test "sound is off at first, is remembered, and doesn't hold up the game" with test_tabs {
  tab = open_tab("/")
  expect tab.attribute("Sound", "aria-pressed") == "false"
  tab.click("Sound")
  tab.reload()
  expect tab.attribute("Sound", "aria-pressed") == "true"
  ride_to(tab, [16, 22])
  expect figures(tab)[0] == "94 min"
}
