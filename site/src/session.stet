// The night that's being played. Only the player's moves are saved, and the rules replay them.
import json { Json }
import storage
import widgets/dialog
import ./catalog { Venue }
import ./hotel { Floor, Hotel }
import ./night { replay }
import ./plan { Plan }
import ./records
import ./sound
import ./strategy
import ./words

// The elevator's transition in tower.css has to fit in this.
const ride_time = 900ms

// A dead card is left in the door for a moment, before the porter carries it down.
const mourning_time = 600ms

// A night becomes practice once the player takes a hint or goes back, and then earns no stars.
data Moves {
  hotel: Hotel,
  floors: List<Floor> = [],
  named: Floor? = none,
  is_practice: Bool = false,
}

Moves is Json

live moves =
  storage.slot("night", Moves { hotel: Venue.grand.hotel() }, on.outside_change: settle())

pub live hotel = @moves.value.hotel
live plan = Frozen.of(Plan(@hotel))
pub live night = replay(@plan, @moves.value.floors, named: @moves.value.named)
pub live position = @night.position
pub live is_practice = @moves.value.is_practice
pub live is_over = @night.ending() is not none

var wanted: Int? = none

// Until the player picks a floor, it's halfway up those that can be tested without risk.
pub live chosen: Floor = (@wanted else (@position.lowest + @position.reach() + 1) / 2).clamp(
  @position.lowest, @position.highest,
)

// The floor that the player was last advised to test, until they make their next trip.
pub var advice: Floor? = none

// The floor that the elevator is on its way to, or waiting at.
var destination: Floor? = none
pub live elevator: Floor = @destination else @position.porter
pub live is_riding = @destination is not none

pub fn choose(floor: Int) {
  if not @is_riding { @wanted = floor }
}

pub action ride() {
  skip if running

  floor = @chosen
  if not @night.can_test(floor) { return }
  @destination = floor
  await sleep(ride_time)
  @moves.set(Moves { ..@moves.value, floors: tested_floors() + [floor] })
  (@wanted, @advice) = (none, none)
  outcome = @night.trips.last()?.outcome else panic("the trip was allowed")
  sound.beep(outcome)
  if outcome == :died { await sleep(mourning_time) }
  @destination = none
}

// Naming the limit ends the night, so the player is asked first if it would only be a guess.
pub action name_limit() {
  skip if running

  (floor, asked_about) = (@chosen, copy @moves.value)
  if not @night.can_name(floor) { return }
  if not @position.is_solved() and (@is_riding or not await confirm_guess()) { return }

  // Another tab may have played on while the question was open.
  if @moves.value != asked_about { return }
  @moves.set(Moves { ..asked_about, named: floor })
  if @position.is_solved() { sound.fanfare() }
  records.note(@night, @is_practice)
}

fn confirm_guess() -> Bool {
  await dialog.confirm(
    "Name {words.floor_name(@chosen)} as the limit?",
    detail: "It could be anything from {words.limits(@position)}, and this hotel never lets a guess be right.",
    accept: "Guess anyway",
    decline: "Keep testing",
    is_destructive: true,
  )
}

pub fn take_hint() {
  if @is_riding { return }
  floor = strategy.hint(@night) else return
  @moves.set(Moves { ..@moves.value, is_practice: true })
  (@wanted, @advice) = (floor, floor)
}

// Goes back to just before a trip, which is counted from 1.
pub fn rewind_to(trip_number: Int) {
  var floors = tested_floors()
  floors.truncate(trip_number - 1)
  settle()
  @moves.set(Moves { hotel: @hotel, floors, is_practice: not floors.is_empty() })
}

pub fn start(next: Hotel) {
  settle()
  @moves.set(Moves { hotel: next })
}

fn tested_floors() -> List<Floor> { @night.trips.map(trip => trip.floor) }

// A ride or a choice that was meant for one position mustn't carry over to another.
fn settle() {
  ride.stop()
  (@destination, @wanted, @advice) = (none, none, none)
}
