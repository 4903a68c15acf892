// What each of the player's trips cost them, and what they could have done instead.
import ./choices
import ./hotel { Floor, Hotel, longest_trip }
import ./minimax { is_best, least_time, time_if, worst_time }
import ./night { Night, Trip, position_after }
import ./position { Position }
import ./strategy

// The minute at which the night would end, with the best play after testing this floor.
// `if_died` is none if that would leave the porter stranded.
pub data Option { key floor: Floor, if_survived: Int, if_died: Int? }

pub data Lesson {
  key number: Int,
  trip: Trip,
  best_floor: Floor,
  // It's none for a trip that stranded the porter.
  minutes_lost: Int?,
  options: List<Option>,
}

pub fn lessons(night: Night) -> List<Lesson> {
  claim result.size == night.trips.size
  claim every i, lesson in result { is_lesson(night, i, lesson) }

  // Unless the cards ran out, the minutes lost are all that the night has slipped behind the
  // target.
  claim if not night.position.is_stranded() {
    night.plan.target() + result.sum(lesson => lesson.minutes_lost else 0)
      == night.spent + least_time(night.plan.hotel, night.position)
  }

  claim never panics
  claim terminates

  var found = List<Lesson>(), spent = 0
  for index, trip in night.trips {
    invariant found.size == index and every i, lesson in found { is_lesson(night, i, lesson) }
    invariant spent == night.trips[..index].sum(done => done.minutes)
    invariant 0 <= spent <= longest_trip * index
    invariant position_after(night.plan.hotel, night.trips[..index]).is_stranded()
      or night.plan.target() + found.sum(lesson => lesson.minutes_lost else 0)
        == spent
          + least_time(night.plan.hotel, position_after(night.plan.hotel, night.trips[..index]))

    found.push(Lesson {
      number: index + 1,
      trip,
      best_floor: strategy.next_floor(night, trip.from),
      minutes_lost: choices.minutes_lost(night.plan.value, trip.from, trip.floor),
      options: options_at(night, trip.from, spent),
    })

    spent += trip.minutes
  }

  found
}

spec fn is_lesson(night: Night, index: Int, lesson: Lesson) -> Bool {
  require 0 <= index < night.trips.size

  (hotel, trip) = (night.plan.hotel, night.trips[index])
  lost = worst_time(hotel, trip.from, trip.floor) - least_time(hotel, trip.from)
  spent = night.trips[..index].sum(done => done.minutes)
  lesson.number == index + 1
    and lesson.trip == trip
    and is_best(hotel, trip.from, lesson.best_floor)
    // A player who chose well is never told that another floor was the best.
    and (lesson.best_floor == trip.floor) == (lesson.minutes_lost == 0)
    and (if trip.to().is_stranded() {
      lesson.minutes_lost is none
    } else {
      lesson.minutes_lost is some(minutes) and minutes == lost
    })
    and are_options(hotel, trip.from, spent, lesson.options)
}

// There's one for each floor that can be tested, from the lowest up.
spec fn are_options(hotel: Hotel, position: Position, spent: Int, options: [Option]) -> Bool {
  options.size == position.highest - position.lowest and every i, option in options {
    option.floor == position.lowest + 1 + i and is_option(hotel, position, spent, option)
  }
}

spec fn is_option(hotel: Hotel, position: Position, spent: Int, option: Option) -> Bool {
  position.can_test(option.floor)
    and option.if_survived == spent + time_if(hotel, position, option.floor, :survived)
    and match option.if_died {
      none => position.after(option.floor, :died).is_stranded()
      some(minute) => not position.after(option.floor, :died).is_stranded()
        and minute == spent + time_if(hotel, position, option.floor, :died)
    }
}

fn options_at(night: Night, position: Position, spent: Int) -> List<Option> {
  proved require position.cards > 0 and position.highest <= night.plan.hotel.floors
  claim are_options(night.plan.hotel, position, spent, result)

  var options = List<Option>()
  for floor in position.lowest + 1..=position.highest {
    if_died = spent + choices.time_after(night.plan.value, position, floor, :died)
    options.push(Option {
      floor,
      if_survived: spent + choices.time_after(night.plan.value, position, floor, :survived),
      if_died: if floor <= position.reach() { if_died } else { none },
    })
  }

  options
}

// The number of the trip that lost the most, or 1 if none lost anything.
pub fn costliest(lessons: [Lesson]) -> Int {
  lessons.min_by(lesson => (lesson.minutes_lost is not none, -(lesson.minutes_lost else 0)))?.number
    else 1
}
