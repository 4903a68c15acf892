// The result of each date's shift, and the streaks that they make.
import json { Json }
import ./daily { Day }
import ./night { Night }
import ./rating

pub table Reason | words: Str {
  out_of_cards   | "out of cards"
  too_late       | "too late"
  guessed        | "guessed"
  took_hint      | "took a hint"
  gave_up        | "gave up"
}

pub type Earned = Int where 1 <= it <= rating.most_stars
pub type Score = won(stars: Earned, minutes: Int) | lost(Reason)

pub Reason is Json
pub Score is Json

pub fn Score.stars(self) -> Int {
  if self is :won(stars, _) { stars } else { 0 }
}

// The result of a shift that has come to this. It's none while the shift is under way.
pub fn score_of(night: Night, took_hint: Bool) -> Score? {
  claim (result is none) == (night.ending() is none and not took_hint)
  claim (result?.stars() else 0) == rating.earned(night, took_hint)
  claim if result is some(:won(_, minutes)) { minutes == night.spent }
  claim (result is some(:lost(:took_hint))) == took_hint
  claim if not took_hint {
    (result is some(:lost(:out_of_cards))) == (night.ending() is some(:stranded))
      and (result is some(:lost(:too_late))) == (night.ending() is some(:too_late))
      and (result is some(:lost(:guessed))) == (night.ending() is some(:wrong(_, _)))
  }

  claim never panics
  claim terminates

  if took_hint { return Score.lost(:took_hint) }
  match try night.ending() {
    :found(_) => Score.won(rating.earned(night, false), night.spent)
    :wrong(_, _) => Score.lost(:guessed)
    :stranded => Score.lost(:out_of_cards)
    :too_late => Score.lost(:too_late)
  }
}

pub type Logbook { scores: Map<Day, Score> = Map() }
pub Logbook is Json

pub fn Logbook.new() -> Logbook {
  claim every day: Day { result.score_on(day) is none }

  Logbook {}
}

pub fn Logbook.score_on(self, day: Day) -> Score? { @scores.get(day) }

// Gives a date its result, unless it has one.
pub fn Logbook.enter(edit self, day: Day, score: Score) {
  claim @score_on(day) == ((old self).score_on(day) else score)
  claim every other: Day {
    other == day or @score_on(other) == (old self).score_on(other)
  }

  claim never panics
  claim terminates

  if not @scores.has(day) { @scores[day] = score }
}

fn Logbook.has_star(self, number: Int) -> Bool {
  Day.of(number) is some(day) and @score_on(day) is some(:won(_, _))
}

// The dates in a row that have a star, up to today, or to yesterday if today has no result yet.
pub fn Logbook.streak(self, today: Day) -> Int {
  spec last = if @score_on(today) is none { today - 1 } else { today }
  claim 0 <= result <= last + 1 and not @has_star(last - result)
  claim every day in last - result + 1..=last { @has_star(day) }
  claim never panics
  claim terminates

  @run_up_to(if @scores.has(today) { today } else { today - 1 })
}

pub fn Logbook.best_streak(self) -> Int {
  claim every day: Day { @run_up_to(day) <= result }
  claim result == 0 or any day: Day { @run_up_to(day) == result }
  claim never panics
  claim terminates

  var best = 0
  for day, _ in @scores {
    invariant every end: Day {
      _rest.has(end) or @has_star(end + 1) or @run_up_to(end) <= best
    }

    // Each run is counted once, from its end.
    if not @has_star(day + 1) { best = max(best, @run_up_to(day)) }
  }

  prove every day: Day { @run_up_to(day) <= best } by {
    runs_are_longest_at_their_ends(self, best, day)
  }

  best
}

proof fn runs_are_longest_at_their_ends(logbook: Logbook, best: Int, day: Day) {
  require every end: Day { logbook.has_star(end + 1) or logbook.run_up_to(end) <= best }
  claim logbook.run_up_to(day) <= best

  if logbook.has_star(day + 1) { runs_are_longest_at_their_ends(logbook, best, day + 1) }
}

fn Logbook.run_up_to(self, last: Int) -> Int {
  proved require -1 <= last
  claim 0 <= result <= last + 1 and not @has_star(last - result)
  claim every day in last - result + 1..=last { @has_star(day) }
  claim never panics
  claim terminates

  var before = last
  while @has_star(before) { before -= 1 }

  last - before
}
