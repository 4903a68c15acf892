// The player's local date.
import locale
import ./daily { Day }

// This divides a minute, so one tick falls on midnight in any time zone.
const tick = 30s

// The date to draw. Timers stop while a device sleeps, so it can be behind for a tick after waking.
// It's none before the first date that has a hotel.
pub var day: Day? = day_now()

task follow_clock {
  loop {
    await sleep(tick - Duration.from_ms(Clock.now().ms().floor_mod(tick.ms())))
    read_clock()
  }
}

// The date to act on, which also brings `day` up to date. A handler needs it just when a stale date
// could cost a shift or give one away: to save a move, to ask about a shift, or to draw a new tree
// for a design.
pub fn read_clock() -> ignorable Day? {
  @day = day_now()
  @day
}

fn day_now() -> Day? { daily.day_of(try locale.local_date(Clock.now())) }
