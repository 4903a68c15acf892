import ./plan { Plan }

fn date(text: Str) -> Date { Date.parse(text) else panic("a date") }

test "a date gives its hotel and its target" {
  (text, floors, per_trip, per_floor, per_return, target) = each(
    ("2027-01-01", 20, 18, 1, 11, 172),
    ("2027-03-01", 30, 40, 2, 37, 487),
    ("2027-03-02", 38, 24, 1, 18, 310),
    ("2028-02-29", 31, 19, 1, 15, 235),
  )

  hotel = hotel_on(day_of(date(text)) else panic("it has a hotel"))
  expect hotel == Hotel { floors, cards: 3, per_floor, per_trip, per_return }
  expect Plan(hotel).target() == target
}

test "every date has a hotel, from the first to the end of the calendar" {
  expect day_of(date("2026-12-31")) is none and day_of(date("0000-01-01")) is none
  expect day_of(date("2027-01-01")) == 0
  expect day_of(date("9999-12-31")).map(day => date_of(day)) == date("9999-12-31")
}

test "a day's date gives the day back" (day: Day) { expect day_of(date_of(day)) == day }

expect read_link("2027-01-01", none) == :in_future
