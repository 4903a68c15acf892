import ./hotel { Floor }
import ./night { replay }
import ./plan { Plan }
import ./samples { grand }

fn score_after(floors: [Floor], named: Floor? = none, took_hint: Bool = false) -> Score? {
  score_of(replay(Frozen.of(Plan(grand)), floors, named: named), took_hint)
}

test "each way that a shift can end has its result" {
  expect score_after([16, 22, 18, 19, 20, 21]) is none
  expect score_after([16, 22, 18, 19, 20, 21], named: 20) == Score.won(3, 226)
  expect score_after([15, 21, 24, 26, 27, 28, 29, 30], named: 29) == Score.won(2, 230)
  expect score_after([30, 29, 5]) == Score.lost(:out_of_cards)
  expect score_after([30, 29, 1, 2, 3, 4]) == Score.lost(:too_late)
  expect score_after([], named: 15) == Score.lost(:guessed)
  expect score_after([], took_hint: true) == Score.lost(:took_hint)
}

type Evening = starred | lost | skipped

test "the streaks are those of a calendar marked by hand" (evenings: List<Evening>, pick: u8) {
  // The latest dates are entered first, and some may be after today, as when the clock is put back.
  var logbook = Logbook()
  for day, evening in reverse evenings {
    if evening == :starred { logbook.enter(day, :won(1, 200)) }
    if evening != :skipped { logbook.enter(day, :lost(:gave_up)) }
  }

  marks = evenings.map(evening => ["*", "x", "."][Int(evening)]).join("") + ".."
  today = Int(pick) % marks.size
  so_far = marks[..if marks[today] == '.' { today } else { today + 1 }]
  expect logbook.streak(today) == runs(so_far).last()
  expect logbook.best_streak() == runs(marks).max()
}

fn runs(marks: Str) -> List<Int> {
  marks.replace("x", ".").split('.').list().map(run => run.size)
}
