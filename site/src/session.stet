// The night that's being played. Only the player's moves are saved, and the rules replay them.
import ./daily { Day }
import ./hints
import ./hotel { Floor, Hotel }
import ./journal { Stake }
import ./moves { Moves, rewound }
import ./night { Night, replay }
import ./plan { Plan }
import ./questions
import ./records
import ./saving
import ./sound
import ./today

// The elevator's transition in tower.css has to fit in this.
const ride_time = 900ms

// A dead card is left in the door for a moment, before the porter carries it down.
const mourning_time = 600ms

pub live moves = saving.journal.moves()
pub live hotel = @moves.hotel
live plan = Frozen.of(Plan(@hotel))
pub live night = replay(@plan, @moves.floors, named: @moves.named)
pub live position = @night.position
pub live day = saving.journal.day(today.day)
pub live is_practice = saving.journal.is_practice(today.day)
pub live is_over = @night.ending() is not none

var wanted: Int? = none

// Until the player picks a floor, it's halfway up those that can be tested without risk.
pub live chosen: Floor = (@wanted else (@position.lowest + @position.reach() + 1) / 2).clamp(
  @position.lowest, @position.highest,
)

// The floor that the elevator is on its way to, or waiting at.
var destination: Floor? = none
pub live elevator: Floor = @destination else @position.porter
pub live is_riding = @destination is not none

pub fn choose(floor: Int) {
  if not @is_riding { @wanted = floor }
}

pub action ride() {
  skip if running

  floor = @chosen
  if not @night.can_test(floor) { return }
  @destination = floor
  await sleep(ride_time)
  if not saving.save(@moves.with_trip(@night, floor)) { return }
  @wanted = none
  hints.forget()
  outcome = @night.trips.last()?.outcome else panic("the trip was allowed")
  sound.beep(outcome)
  if outcome == :died { await sleep(mourning_time) }
  @destination = none
}

// Naming the limit ends the night, so the player is asked first if it would only be a guess.
pub action name_limit() {
  skip if running

  (floor, asked_about) = (@chosen, copy @moves)
  if not @night.can_name(floor) { return }
  if not @position.is_solved()
      and (@is_riding or not await questions.confirm_guess(floor, @position)) {
    return
  }

  // Another tab may have played on while the question was open.
  if @moves != asked_about or not saving.save(asked_about.with_name(floor)) { return }
  if @position.is_solved() { sound.fanfare() }
  records.note(@night, asked_about.is_practice)
}

// Once the night is over, goes back to just before a trip, which is counted from 1.
pub fn rewind_to(trip_number: Int) {
  if not @is_over { return }
  _ = saving.save(rewound(@night, trip_number - 1), opened_as: @day)
  settle()
}

// Starts a fresh night. Returns false if one is under way, and the player would rather keep it.
pub fn start(next: Hotel, opened_as: Day?) -> Bool {
  loop {
    var given_up: Night? = none
    if @night.is_under_way() {
      (asked_about, shift) = (copy @night, copy saving.journal.shift)
      if not await questions.confirm_giving_up(stake_now()) { return false }

      // If another tab has brought a different night meanwhile, the question is asked again.
      is_same = @night.continues(asked_about) and saving.journal.shift == shift
      if @night.is_under_way() and not is_same { continue }
      given_up = asked_about
    }

    // It's refused only over a shift that this tab hadn't heard of, and now shows.
    if saving.save(Moves(next), given_up: given_up, opened_as: opened_as) { break }
  }

  settle()
  true
}

// The shift that a hint or a fresh night would cost.
pub fn stake_now() -> Stake? { saving.journal.stake_in(@hotel, today.read_clock()) }

// A ride, a choice or a hint that was meant for one position mustn't carry over to another.
pub fn settle() {
  ride.stop()
  (@destination, @wanted) = (none, none)
  hints.forget()
}
