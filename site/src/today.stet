// The player's local date.
import locale
import ./daily { Day }

// This divides a minute, so one look falls on midnight in any time zone.
const look_every = 30s

// It's none before the first date that has a hotel.
pub var day: Day? = day_now()

task follow_clock {
  loop {
    await sleep(look_every - Duration.from_ms(Clock.now().ms().floor_mod(look_every.ms())))
    look()
  }
}

// Timers stop while a device sleeps, so whatever decides a shift looks at the clock first.
pub fn look() { @day = day_now() }

fn day_now() -> Day? { daily.day_of(try locale.local_date(Clock.now())) }
