import ./hotel { Hotel }
import ./night { replay }
import ./plan { Plan }
import ./samples { grand }

fn lessons_of(floors: [Floor]) -> List<Lesson> { lessons(replay(Frozen.of(Plan(grand)), floors)) }

test "the minutes lost add up to the time over the target" (hotel: Hotel, picks: List<u8>) {
  var night = Night(Frozen.of(Plan(hotel)))
  for pick in picks {
    safe_choices = night.position.reach() - night.position.lowest
    if safe_choices > 0 {
      _ = night.try_card(night.position.lowest + 1 + Int(pick) % safe_choices)
    }
  }

  lost = lessons(night).sum(lesson => lesson.minutes_lost else panic("no card was risked"))
  expect night.spent + night.plan.time_left(night.position) == night.plan.target() + lost
}

test "the costliest trip is the one that stranded the porter, or else the earliest of the worst" {
  expect costliest(lessons_of([30, 29, 5])) == 3
  expect costliest(lessons_of([15, 30])) == 2
  expect costliest(lessons_of([16, 22, 18])) == 1
  expect costliest(lessons_of([])) == 1
}
