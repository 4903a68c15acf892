// The sentences and figures that the page shows.
import ./daily { Day }
import ./hindsight { Lesson }
import ./journal { Standing }
import ./logbook { Score }
import ./night { Night, Trip }
import ./plan { Plan }
import ./position { Outcome, Position }
import ./rating { most_stars }

pub const minutes_a_day = 24 * 60
const dawn_of_day = 6 * 60

// Dawn is always at six, so a longer night starts earlier.
pub fn clock_time(minutes_to_dawn: Int) -> Text {
  minute = (dawn_of_day - minutes_to_dawn).floor_mod(minutes_a_day)
  hour = (minute / 60 + 11) % 12 + 1
  half = if minute < minutes_a_day / 2 { "am" } else { "pm" }
  "{hour}:{(minute % 60).zero_pad(2)} {half}"
}

pub fn minutes(count: Int) -> Text { count.with_noun("minute", "minutes") }

pub fn floor_name(floor: Int) -> Text {
  if floor == 0 { "the lobby" } else { "floor {floor}" }
}

// The limits that are left, as in "16 to 21".
pub fn limits(position: Position) -> Text {
  if position.is_solved() { return "{position.lowest}" }
  "{position.lowest} to {position.highest}"
}

pub fn mark(outcome: Outcome) -> Str {
  if outcome == :died { "✕" } else { "✓" }
}

pub fn trip_report(trip: Trip) -> Text {
  match trip.outcome {
    :survived => "Card {trip.card} survived on floor {trip.floor}."
    :died => "Card {trip.card} died on floor {trip.floor}, so it's back to the desk."
  }
}

pub fn knowledge(position: Position) -> Text {
  if position.is_solved() { return "Only one limit is left. Name it!" }
  "The limit is somewhere from {floor_name(position.lowest)} to floor {position.highest}."
}

pub fn moral(lesson: Lesson) -> Text {
  floor = lesson.trip.floor
  match lesson.minutes_lost {
    none => "Floor {floor} skipped ahead with your last card, so the hotel only had to kill it."
    some(0) => "You chose well. No floor would have been quicker than {floor}."
    some(lost) if lesson.trip.outcome == :died => "Floor {floor} lost you {minutes(lost)}. The hotel killed the card, and left too much to do below."
    some(lost) => "Floor {floor} lost you {minutes(lost)}. The hotel spared the card, and left too much to do above."
  }
}

pub fn advice(night: Night, floor: Int) -> Text {
  finish = night.spent + night.plan.time_left(night.position)
  outlook = if finish < night.dawn() {
    "You can still be done in {minutes(finish)}."
  } else {
    "But even perfect play takes {minutes(finish)} now, which is too late."
  }

  "The day porter's note says to try floor {floor}. {outlook}"
}

// A shift's result, as in "★★☆ 312 min" or "☆☆☆ guessed".
pub fn score(of: Score) -> Text {
  stars = "★".repeat(of.stars()) + "☆".repeat(most_stars - of.stars())
  match of {
    :won(_, spent) => "{stars} {spent} min"
    :lost(reason) => "{stars} {reason.words}"
  }
}

// What the logbook says of a date.
pub fn standing(of: Standing) -> Text {
  match of {
    :untried | :spoiled => "not played"
    :under_way => "under way"
    :over(result) => score(result)
  }
}

// The line to share. It isn't given the night, so it can't give away a floor.
pub fn boast(day: Day, of: Score) -> Text {
  target = Plan(daily.hotel_on(day)).target()
  "The Thirtieth Floor Problem, {daily.date_of(day)}: {score(of)}, target {target}"
}
