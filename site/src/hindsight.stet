// What each of the player's trips cost them, and what they could have done instead.
import ./choices
import ./hotel { Floor }
import ./night { Night, Trip }
import ./position { Position }
import ./strategy

// The minute at which the night would end, with the best play after testing this floor.
// `if_died` is none if that would leave the porter stranded.
pub data Option { key floor: Floor, if_survived: Int, if_died: Int? }

pub data Lesson {
  key number: Int,
  trip: Trip,
  best_floor: Floor,
  // It's none for a trip that stranded the porter.
  minutes_lost: Int?,
  options: List<Option>,
}

pub fn lessons(night: Night) -> List<Lesson> {
  claim never panics
  claim terminates

  var found = List<Lesson>(), spent = 0
  for index, trip in night.trips {
    found.push(Lesson {
      number: index + 1,
      trip,
      best_floor: strategy.next_floor(night, trip.from),
      minutes_lost: choices.minutes_lost(night.plan.value, trip.from, trip.floor),
      options: options_at(night, trip.from, spent),
    })

    spent += trip.minutes
  }

  found
}

fn options_at(night: Night, position: Position, spent: Int) -> List<Option> {
  proved require position.cards > 0 and position.highest <= night.plan.hotel.floors

  var options = List<Option>()
  for floor in position.lowest + 1..=position.highest {
    if_died = spent + choices.time_after(night.plan.value, position, floor, :died)
    options.push(Option {
      floor,
      if_survived: spent + choices.time_after(night.plan.value, position, floor, :survived),
      if_died: if floor <= position.reach() { if_died } else { none },
    })
  }

  options
}

// The number of the trip that lost the most, or 1 if none lost anything.
pub fn costliest(lessons: [Lesson]) -> Int {
  lessons.min_by(lesson => (lesson.minutes_lost is not none, -(lesson.minutes_lost else 0)))?.number
    else 1
}
