import test_tabs { BrowserTab, css, open_tab, wait }
import ./helpers { figures }

with test_tabs

test "the keys pick a floor, test it, and ask for a hint or a guess" {
  tab = open_tab("/")
  for key in ["up", "up", "down", "t"] { tab.press(key) }
  wait(2s)
  expect tab.texts(css(".piece")) == ["16"]
  tab.press("h")
  expect tab.is_visible("Test floor 22")
  tab.press("n")
  expect tab.is_visible("Name floor 22 as the limit?")
}

test "an arrow moves the slider one floor, and not two" {
  tab = open_tab("/")
  tab.press_in("Floor", "up")
  expect tab.is_visible("Test floor 16")
}

test "the rules quote this hotel's charges, and the keys rest while they're open" {
  tab = open_tab("/")
  tab.click("Rules")
  expect tab.has_text(css(".help"), "A trip costs 20 minutes, and 1 more for each floor")
  expect tab.has_text(css(".help"), "spend 10 minutes at the desk")
  tab.press("t")
  wait(2s)
  tab.click("To the elevator")
  expect figures(tab)[0] == "0 min" and tab.count(css(".help")) == 0
}

// Holds a key for four seconds, which is long enough for several trips.
fn hold(tab: BrowserTab, key: Str) {
  tab.key_down(key)
  for _ in 0..16 {
    wait(250ms)
    tab.key_repeat(key)
  }

  tab.key_up(key)
  wait(2s)
}

test "holding T tests just the floor that was picked" {
  tab = open_tab("/")
  hold(tab, "t")
  expect tab.texts(css(".piece")) == ["15"]
}

test "holding a key that makes a move does just what a tap does" {
  set_time_limit(2m)
  (key, is_riding) = (each("t", "n", "h", "enter", "space"), each(false, true))
  (held, tapped) = (open_tab("/"), open_tab("/", browser: "another"))
  for tab in [held, tapped] {
    tab.focus(css("#test"))
    if is_riding { tab.press("t") }
  }

  // Space presses a button as it's let go, and the others act as they go down.
  if key != "space" { tapped.press(key) }
  hold(held, key)
  if key == "space" { tapped.press(key) }
  wait(2s)
  expect held.screen() == tapped.screen()
}

test "holding an arrow goes on from floor to floor" {
  tab = open_tab("/")
  hold(tab, "up")
  expect tab.is_visible("Test floor 30")
  hold(tab, "down")
  expect tab.is_visible("Test floor 13")
}
