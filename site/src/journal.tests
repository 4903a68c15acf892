import ./catalog { Venue }
import ./helpers { night_text, pick }
import ./moves { rewound }
import ./night { Night }
import ./samples { february_28, grand, march_1, march_2 }
import ./strategy

test "a night that an earlier version saved reads as a journal with no shifts" {
  moves = Moves(Venue.annex.hotel()).with_name(3)
  journal = json.decode<Journal>(json.encode(moves))
  expect journal.moves() == moves and journal.logbook == Logbook()
  expect journal.day(march_1) is none
    and journal.has_try(march_1)
    and not journal.is_practice(march_1)
}

test "a saved night may leave out all but its hotel" {
  hotel = json.encode(grand)
  expect json.decode<Journal>("\{\"hotel\":{hotel}}") == Journal(grand)
  expect json.decode<Journal>("\{\"hotel\":{hotel},\"floors\":[16]}").moves().floors == [16]
}

test "a shift is saved as the text that page tests use for one" {
  day = each(Day(0), february_28, march_1, march_2)
  var journal = Journal(hotel_on(day))
  first_trip = journal.moves().with_trip(night_of(journal.moves()), 10)
  expect journal.accept(copy journal, first_trip, none, day)
  expect json.encode(journal) == night_text(hotel_on(day), [10], shift: day)
}

type When = yesterday | today | tomorrow

type Step =
  | pick(When)
  | design(When)
  | ride_well
  | ride_high
  | win
  | hint
  | name
  | go_back(u8)
  | midnight

fn night_of(moves: Moves) -> Night {
  replay(Frozen.of(Plan(moves.hotel)), moves.floors, named: moves.named)
}

// It's none if the page wouldn't offer that move now.
fn after_move(moves: Moves, step: Step) -> Moves? {
  var night = night_of(moves), next = moves
  if night.ending() is not none { return none }
  while step == :win and strategy.hint(night) is some(floor) {
    next = next.with_trip(night, floor)
    _ = night.try_card(floor)
  }

  if step == :win or step == :name { return next.with_name(night.position.lowest) }
  (best, hinted) = try moves.with_hint(night)
  if step == :hint { return hinted }
  moves.with_trip(night, if step == :ride_well { best } else { night.position.highest })
}

// The model numbers the nights, and notes each day on which the page showed one with a move in it.
data Sighting { day: Day, night: Int, moves: Moves }

// A date's shift is the first night that was seen in its hotel that day, unless it began earlier.
fn shift_of(diary: [Sighting], day: Day) -> Int? {
  first = try diary.first_where(it => it.day == day and it.moves.hotel == hotel_on(day))
  if diary.any(it => it.night == first.night and it.day < day) { none } else { first.night }
}

fn result_of(diary: [Sighting], day: Day, current: Int) -> Score? {
  shift = try shift_of(diary, day)
  moves = (try diary.last_where(it => it.night == shift)).moves
  score = score_of(night_of(moves), moves.is_practice)
  if score is none and shift != current { Score.lost(:gave_up) } else { score }
}

test "the shifts and results are those that a diary of every night gives" (steps: List<Step>) {
  set_time_limit(3m)
  var journal = Journal(hotel_on(1)), today = 1, current = 0, diary = List<Sighting>()
  for step in steps {
    seen = copy journal
    match step {
      :pick(when) | :design(when) => {
        day = today + Int(when) - 1
        opened_as: Day? = if step is :pick(_) { day } else { none }
        expect journal.accept(seen, Moves(hotel_on(day)), opened_as, today)
        expect journal.day(today) == if day == today { some(day) } else { opened_as }
        current += 1
      }
      :go_back(pick) => {
        night = night_of(seen.moves())
        if night.ending() is none or night.trips.is_empty() { continue }
        next = rewound(night, Int(pick) % night.trips.size)
        expect journal.accept(seen, next, seen.day(today), today)
        expect journal.day(today) == seen.day(today)
        current += 1
      }
      :midnight => today += 1
      else => if after_move(seen.moves(), step) is some(next) {
        expect journal.accept(seen, next, none, today)
      }
    }

    moves = journal.moves()
    if moves != Moves(moves.hotel) { diary.push(Sighting { day: today, night: current, moves }) }
    expect journal.has_try(today)
      == not diary.any(it => it.day == today and it.moves.hotel == hotel_on(today))
    for day in 0..=today {
      expect (journal.shift == day) == (shift_of(diary, day) == current)
      is_untouched = not diary.any(it => it.day == day and it.moves.hotel == hotel_on(day))
      is_unfinished = shift_of(diary, day) == current and result_of(diary, day, current) is none
      is_at_stake = (day == today and is_untouched) or is_unfinished
      stake: Stake = if day == today { :tonight(day) } else { :other_date(day) }
      expect journal.stake_in(hotel_on(day), today) == if is_at_stake { some(stake) } else { none }
    }
  }

  for day in 0..=today + 1 {
    expect journal.logbook.score_on(day) == result_of(diary, day, current)
  }

  expect json.decode<Journal>(json.encode(journal)) == journal
}

test "a tab that's behind can't give up a shift that it hasn't seen, or play a second one" {
  fresh = Journal(hotel_on(march_1))
  first_trip = fresh.moves().with_trip(night_of(fresh.moves()), 15)
  var journal = copy fresh
  expect journal.accept(fresh, first_trip, none, march_1)
  expect not journal.accept(fresh, fresh.moves(), march_1, march_1) and journal.is_shift_under_way()

  // The saved moves are now the very ones that the other tab shows.
  expect journal.accept(copy journal, fresh.moves(), march_1, march_1)
  expect journal.accept(fresh, first_trip, none, march_1)
  expect journal.is_practice(march_1) and journal.logbook.score_on(march_1) == Score.lost(:gave_up)
}

test "a review of today's hotel costs the try even in a tab that's behind" {
  var behind = Journal(hotel_on(march_2)), journal = Journal(grand)
  expect behind.accept(copy behind, behind.moves().with_name(3), none, march_1)
  expect journal.accept(behind, Moves(hotel_on(march_2)), march_2, march_2)
  expect journal.is_practice(march_2)
}
