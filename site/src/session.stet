// The night that's being played. Only the player's moves are saved, and the rules replay them.
import json
import storage
import ./catalog { Venue }
import ./daily { Day }
import ./hotel { Floor, Hotel }
import ./journal { Journal, Stake }
import ./moves { Moves, rewound }
import ./night { Night, replay }
import ./plan { Plan }
import ./questions
import ./records
import ./sound
import ./today

// The elevator's transition in tower.css has to fit in this.
const ride_time = 900ms

// A dead card is left in the door for a moment, before the porter carries it down.
const mourning_time = 600ms

const storage_key = "night"
live saved = storage.slot(storage_key, Journal(Venue.grand.hotel()), on.outside_change: settle())

pub live journal = @saved.value
live moves = @journal.moves()
pub live hotel = @moves.hotel
live plan = Frozen.of(Plan(@hotel))
pub live night = replay(@plan, @moves.floors, named: @moves.named)
pub live position = @night.position
pub live day = @journal.day(today.day)
pub live is_practice = @journal.is_practice(today.day)
pub live is_over = @night.ending() is not none

var wanted: Int? = none

// Until the player picks a floor, it's halfway up those that can be tested without risk.
pub live chosen: Floor = (@wanted else (@position.lowest + @position.reach() + 1) / 2).clamp(
  @position.lowest, @position.highest,
)

// The floor that the player was last advised to test, until they make their next trip.
pub var advice: Floor? = none
tested claim @advice is none or @is_practice

// Whether the player was refused a hint, until they make their next trip or are given one.
pub var is_hint_held_back = false

// The floor that the elevator is on its way to, or waiting at.
var destination: Floor? = none
pub live elevator: Floor = @destination else @position.porter
pub live is_riding = @destination is not none

pub fn choose(floor: Int) {
  if not @is_riding { @wanted = floor }
}

pub action ride() {
  skip if running

  floor = @chosen
  if not @night.can_test(floor) { return }
  @destination = floor
  await sleep(ride_time)
  if save(@moves.with_trip(@night, floor)) is none { return }
  (@wanted, @advice, @is_hint_held_back) = (none, none, false)
  outcome = @night.trips.last()?.outcome else panic("the trip was allowed")
  sound.beep(outcome)
  if outcome == :died { await sleep(mourning_time) }
  @destination = none
}

// Naming the limit ends the night, so the player is asked first if it would only be a guess.
pub action name_limit() {
  skip if running

  (floor, asked_about) = (@chosen, copy @moves)
  if not @night.can_name(floor) { return }
  if not @position.is_solved()
      and (@is_riding or not await questions.confirm_guess(floor, @position)) {
    return
  }

  // Another tab may have played on while the question was open.
  if @moves != asked_about or save(asked_about.with_name(floor)) is none { return }
  if @position.is_solved() { sound.fanfare() }
  records.note(@night, asked_about.is_practice)
}

// The player is asked first if the hint would cost them the shift.
pub action ask_for_hint() {
  skip if running

  if @is_riding or not @night.can_test(@position.highest) { return }
  asked_about = copy @moves
  if stake_now() is some(stake) and not await questions.confirm_hint(stake) { return }

  // Another tab may have played on while the question was open.
  if @moves == asked_about { take_hint() }
}

// The shift that a hint or a fresh night would cost.
fn stake_now() -> Stake? { @journal.stake_in(@hotel, today.read_clock()) }

fn take_hint() {
  // If there's a best floor, the night is saved as practice. Even a refusal could give it away.
  // Unless this tab is behind, the player then gets the hint, or gets their night back.
  claim if (old @moves).with_hint(old @night) is some((_, hinted)) {
    save(hinted) called and (save(hinted) returned none or advise called or hold_back called)
  }

  (floor, hinted) = @moves.with_hint(@night) else return
  unhinted = save(hinted) else return
  if would_count_after_reload() { hold_back(unhinted) } else { advise(floor) }
}

// If the browser has refused a save, it may still hold the trips from before the hint.
fn would_count_after_reload() -> Bool {
  text = Storage.get(:local, storage_key) else return false
  kept = json.try_decode<Journal>(text) else return false
  not kept.is_practice(today.day) and not kept.moves().floors.is_empty()
}

fn advise(floor: Floor) {
  (@wanted, @advice, @is_hint_held_back) = (floor, floor, false)
}

// The slot keeps a change that the browser has refused, and would save it with the next move.
fn hold_back(unhinted: Journal) {
  @saved.change(it => it = copy unhinted)
  @is_hint_held_back = true
}

// Once the night is over, goes back to just before a trip, which is counted from 1.
pub fn rewind_to(trip_number: Int) {
  if not @is_over { return }
  _ = save(rewound(@night, trip_number - 1), opened_as: @day)
  settle()
}

// Starts a fresh night. Returns false if one is under way, and the player would rather keep it.
pub fn start(next: Hotel, opened_as: Day?) -> Bool {
  loop {
    var given_up: Night? = none
    if @night.is_under_way() {
      (asked_about, shift) = (copy @night, copy @journal.shift)
      if not await questions.confirm_giving_up(stake_now()) { return false }

      // If another tab has brought a different night meanwhile, the question is asked again.
      is_same = @night.continues(asked_about) and @journal.shift == shift
      if @night.is_under_way() and not is_same { continue }
      given_up = asked_about
    }

    // It's refused only over a shift that this tab hadn't heard of, and now shows.
    if save(Moves(next), given_up: given_up, opened_as: opened_as) is not none { break }
  }

  settle()
  true
}

// Practice ends only with a fresh night. Returns the journal that it replaced, or none if another
// tab has played on unheard, and this one then shows that tab's night instead.
fn save(next: Moves, given_up: Night? = none, opened_as: Day? = none) -> Journal? {
  proved require next.is_practice or not @moves.is_practice or next == Moves(next.hotel)

  // A night that's under way goes on, unless it's the one that the player has given up.
  proved require not @night.is_under_way()
    or (next.hotel == @hotel and not next.floors.is_empty())
    or (given_up is some(asked_about) and @night.continues(asked_about))

  (seen, now) = (copy @journal, today.read_clock())
  @saved.change(it => {
    replaced = copy it
    if it.accept(seen, next, opened_as, now) { some(replaced) } else { none }
  })
}

// A ride or a choice that was meant for one position mustn't carry over to another.
fn settle() {
  ride.stop()
  (@destination, @wanted, @advice, @is_hint_held_back) = (none, none, none, false)
}
