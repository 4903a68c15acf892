// The night that's being played and the logbook. They're saved as one value, so that no tab and no
// reload can see a shift's move without what it did to the date's one try.
import format
import json { Json }
import ./daily { Day, hotel_on }
import ./hotel { Hotel }
import ./logbook { Logbook, Score, score_of }
import ./moves { Moves }
import ./night { replay }
import ./plan { Plan }

pub type Journal {
  // It's flat, so a night that was saved before there were shifts reads as a journal.
  night: format.Flat<Moves>,
  // The date whose hotel the night was opened as.
  opened_as: Day? = none,
  // The date whose shift the night is. It stays after the result, until the night is replaced.
  pub readonly shift: Day? = none,
  pub readonly logbook: Logbook = Logbook(),
  // The dates that have no try, since they came while a night that had begun in their hotel was
  // still on the page.
  spoiled: List<Day> = [],
}

pub Journal is Json { omits_defaults = true }

pub fn Journal.new(hotel: Hotel) -> Journal {
  claim every day: Day { result.has_try(day) }

  Journal { night: format.Flat(Moves(hotel)) }
}

pub fn Journal.moves(self) -> Moves { @night.value }

// The date whose hotel the night is in. It's none in the six hotels, and in the player's own.
pub fn Journal.day(self, today: Day?) -> Day? { @evident_day(today) else @opened_as }

// The date that the night has however it was opened: its shift's, or today's in today's hotel.
fn Journal.evident_day(self, today: Day?) -> Day? {
  if @shift is not none { return @shift }
  if today is some(day) and hotel_on(day) == @moves().hotel { today } else { none }
}

fn Journal.has_had_shift(self, day: Day) -> Bool {
  @shift == day or @logbook.score_on(day) is not none
}

pub fn Journal.is_shift_under_way(self) -> Bool {
  @shift is some(day) and @logbook.score_on(day) is none
}

pub fn Journal.has_try(self, today: Day) -> Bool {
  not @has_had_shift(today) and not @spoiled.has(today) and not gives_away(@moves(), today)
}

// A date is `spoiled` if it has no try though it has had no shift.
pub type Standing = untried | under_way | over(Score) | spoiled

pub fn Journal.standing(self, day: Day) -> Standing {
  if @logbook.score_on(day) is some(score) { return :over(score) }
  if @shift == day { return :under_way }
  if @has_try(day) { :untried } else { :spoiled }
}

// A shift that has no result yet. The page calls it tonight's only while its date is today.
pub type Stake = tonight(Day) | other_date(Day)

// The shift in this hotel that's under way, or that could still begin today.
pub fn Journal.stake_in(self, hotel: Hotel, today: Day?) -> Stake? {
  claim if result is some(:tonight(day)) { today == day and hotel_on(day) == hotel }
  claim if result is some(:other_date(day)) { today != day and @shift == day }

  if @shift is some(day) and hotel_on(day) == hotel and @is_shift_under_way() {
    return if today == day { Stake.tonight(day) } else { Stake.other_date(day) }
  }

  day = try today
  if hotel_on(day) == hotel and @has_try(day) { Stake.tonight(day) } else { none }
}

// Whether a night has an answer, a hint or a review to show for a date's hotel.
fn gives_away(moves: Moves, day: Day) -> Bool { moves.hotel == hotel_on(day) and moves.has_begun() }

// Whether the next move would begin today's shift.
pub fn Journal.is_before_shift(self, today: Day?) -> Bool {
  today is some(day) and @moves().hotel == hotel_on(day) and @has_try(day)
}

pub fn Journal.is_practice(self, today: Day?) -> Bool {
  claim if @moves().is_practice { result }
  claim if today is some(day) and gives_away(@moves(), day) and @shift is none { result }
  claim if @shift is not none or @day(today) is none { result == @moves().is_practice }

  @moves().is_practice
    or (@day(today) is not none and @shift is none and not @is_before_shift(today))
}

// Saves `next`, which was made in a tab that showed `seen`. A fresh night in a date's hotel comes
// with that date. Returns false if another tab has played on, and this one has to catch up first.
pub fn Journal.accept(edit self, seen: Journal, next: Moves, opened_as: Day?, today: Day?) -> Bool {
  proved require next.is_practice or not seen.moves().is_practice or not next.has_begun()

  spec was = old self
  spec goes_on = next.goes_on_from(was.moves())

  // A move is accepted only in the night that it was made in. A fresh night always is, unless it
  // would give up a shift that the tab hasn't seen.
  claim result
    == if was.is_shift_under_way() {
      was.moves() == seen.moves() and was.shift == seen.shift
    } else {
      was.moves() == seen.moves() or not next.has_begun()
    }

  claim if result { @moves() == next } else { identical(self, was) }

  // The shift is the first night with a move in today's hotel, and it keeps that date.
  claim if result {
    @shift
      == if not goes_on {
        none
      } else if was.shift is none and was.is_before_shift(today) {
        today
      } else {
        was.shift
      }
  }

  // A date gets its result from its own shift, by how that ends or by its being replaced.
  claim every day: Day {
    if result and was.logbook.score_on(day) is none {
      @logbook.score_on(day)
        == if @shift == day {
          score_after(next)
        } else if was.shift == day {
          some(Score.lost(:gave_up))
        } else {
          none
        }
    }
  }

  // A result never changes, and a date never has a second shift.
  claim every day: Day {
    was.logbook.score_on(day) is none or @logbook.score_on(day) == was.logbook.score_on(day)
  }

  claim every day: Day {
    if was.has_had_shift(day) {
      @has_had_shift(day) and (@shift != day or (was.shift == day and (goes_on or not result)))
    }
  }

  // A shift takes today's try, and begins from a night with no moves in today's hotel.
  claim if @shift is some(day) and was.shift != day {
    today == day and was.has_try(day) and was.moves() == Moves(hotel_on(day))
  }

  // Today's try lasts just until a night on the page gives away anything about today's hotel.
  claim if result and today is some(day) {
    @has_try(day)
      == (was.has_try(day) and not gives_away(seen.moves(), day) and not gives_away(next, day))
  }

  // Once a date's hotel isn't at stake, and its tree may have been seen, no move that day brings
  // that date a result.
  claim every day: Day {
    if was.stake_in(hotel_on(day), today) is none {
      @stake_in(hotel_on(day), today) is none
        and @logbook.score_on(day) == was.logbook.score_on(day)
    }
  }

  claim never panics
  claim terminates

  if @has_shift_unseen_by(seen) { return false }
  before = @moves()
  var after = before
  if not after.accept(seen.moves(), next) { return false }

  if next.goes_on_from(before) { @begin_shift(today) } else { @give_up_shift() }
  @score_shift(next)
  if today is some(day)
      and (gives_away(before, day) or gives_away(seen.moves(), day) or gives_away(next, day)) {
    @spoil_try(day)
  }

  @night = format.Flat(after)

  // A design that equals today's hotel keeps today's date after midnight.
  @opened_as = @evident_day(today) else (if next.has_begun() { @opened_as } else { opened_as })
  true
}

fn Journal.has_shift_unseen_by(self, seen: Journal) -> Bool {
  @is_shift_under_way() and (@moves() != seen.moves() or @shift != seen.shift)
}

// Makes the night today's shift, if it's about to have its first move and today has its try.
fn Journal.begin_shift(edit self, today: Day?) {
  if @shift is none and @is_before_shift(today) { @shift = today }
}

// A shift that already has a result keeps it.
fn Journal.give_up_shift(edit self) {
  if @shift.take() is some(day) { @logbook.enter(day, :lost(:gave_up)) }
}

fn Journal.score_shift(edit self, moves: Moves) {
  if @shift is some(day) and score_after(moves) is some(score) { @logbook.enter(day, score) }
}

// A date whose hotel has been given away has no try, even after that night is replaced.
fn Journal.spoil_try(edit self, day: Day) {
  if not @has_had_shift(day) and not @spoiled.has(day) { @spoiled.push(day) }
}

fn score_after(moves: Moves) -> Score? {
  night = replay(Frozen.of(Plan(moves.hotel)), moves.floors, named: moves.named)
  score_of(night, moves.is_practice)
}

// Whatever the journal holds, a night on the page with a trip, a hint or a named limit in today's
// hotel leaves no try. `accept` never gives one back that day, and begins no shift without one.
pub proof fn no_try_after_a_move(journal: Journal, today: Day) {
  spec moves = journal.moves()
  claim if moves.hotel == hotel_on(today)
      and (moves.floors.size > 0 or moves.is_practice or moves.named is not none) {
    not journal.has_try(today)
  }
}
