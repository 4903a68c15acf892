import test_tabs { css, open_tab, wait }
import ./helpers { figures, ride_to }

with test_tabs

fn at_floor(floor: Int) -> Text { css(".story[data-floor='{floor}']") }

fn numbers(from: Int, to: Int) -> List<Text> { List.filled_by(to - from + 1, i => "{from + i}") }

test "the windows show what's known of each floor" {
  tab = open_tab("/")
  expect tab.texts(css(".story.unknown")) == numbers(1, 30)
  ride_to(tab, [16, 22])
  expect tab.texts(css(".story.safe")) == numbers(1, 16)
  expect tab.texts(css(".story.unknown")) == numbers(17, 21)
  expect tab.texts(css(".story.deadly")) == numbers(22, 30)
  expect tab.texts(css(".tag")) == ["✓ survived", "✕ died"]
}

test "one click picks a floor, and the next tests it" {
  tab = open_tab("/")
  tab.click(at_floor(10))
  wait(2s)
  expect tab.texts(css(".story.chosen")) == ["10"] and figures(tab)[0] == "0 min"
  tab.click(at_floor(10))
  wait(2s)
  expect figures(tab)[0] == "30 min"
}

test "clicking a floor that's ruled out does nothing" {
  tab = open_tab("/")
  ride_to(tab, [16, 22])
  tab.double_click(at_floor(25))
  tab.double_click(at_floor(3))
  wait(2s)
  expect tab.texts(css(".story.chosen")) == ["19"] and figures(tab)[0] == "94 min"
}

test "the elevator stays where a card survives, and takes a dead one to the desk" {
  tab = open_tab("/")
  ride_to(tab, [16])
  expect tab.attribute(css(".cab"), "data-floor") == "16"
  tab.click(css(".pointer"))
  expect tab.attribute(css(".cab"), "data-floor") == "23"
  wait(2s)
  expect tab.attribute(css(".cab"), "data-floor") == "0"
}

test "the elevator and each tag are drawn level with their floor" {
  tab = open_tab("/")
  tab.set_reduced_motion(true)
  ride_to(tab, [16])
  band = tab.bounding_box(at_floor(16))
  for mark in [".cab", ".tag"] {
    box = tab.bounding_box(css(mark))
    expect (box.y + box.height / 2.0 - band.y - band.height / 2.0).abs() < 1.5
  }
}

test "the hotel stands on the ground in a tall, narrow window" {
  tab = open_tab("/")
  tab.resize(800, 900)
  shaft = tab.bounding_box(css(".shaft"))
  expect 885.0 < shaft.y + shaft.height <= 900.0
}
