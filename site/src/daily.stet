// The hotel that each date has. It depends on nothing but the date, so it's the same for everyone.
import time { Date }
import ./catalog { Venue }
import ./hotel { Hotel }

pub const first_date = Date { year: 2027, month: 1, day: 1 }

// A date that has a hotel, as the days since the first. The calendar ends with the year 9999.
pub type Day = Int where 0 <= it <= 2_912_077

// It's none before the first date.
pub fn day_of(date: Date) -> Day? { Day.of(time.days_between(first_date, date)) }

pub fn date_of(day: Day) -> Date { Date.from_day_number(first_date.day_number() + day) }

pub fn hotel_on(day: Day) -> Hotel {
  claim result.cards == 3 and result.floors == 20 + (8 * day) % 21
  claim result.per_trip == 18 + (7 * day) % 23 and result.per_floor == 1 + day % 2
  claim result.per_return == 11 + (12 * day) % 31

  // It's never one of the six, so nothing that's done there can change their stars.
  claim every venue: Venue { venue.hotel() != result }

  claim never panics
  claim terminates

  Hotel {
    floors: 20 + (8 * day) % 21,
    cards: 3,
    per_floor: 1 + day % 2,
    per_trip: 18 + (7 * day) % 23,
    per_return: 11 + (12 * day) % 31,
  }
}

pub type Link = open(Day) | unreadable | too_early | in_future

// What becomes of a link that gives this text as its date.
pub fn read_link(text: Str, today: Day?) -> Link {
  claim (result is :unreadable) == (Date.parse(text) is none)
  claim if Date.parse(text) is some(date) {
    number = time.days_between(first_date, date)
    match result {
      :open(day) => day == number and today is some(latest) and day <= latest
      :too_early => number < 0
      else => number >= 0 and not (today is some(latest) and number <= latest)
    }
  }

  claim never panics
  claim terminates

  date = Date.parse(text) else return :unreadable
  day = day_of(date) else return :too_early
  if today is some(latest) and day <= latest { :open(day) } else { :in_future }
}
