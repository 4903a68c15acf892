// The night and the logbook, as they're kept in the browser.
import json
import storage
import ./catalog { Venue }
import ./daily { Day }
import ./journal { Journal }
import ./moves { Moves }
import ./night { Night }
import ./session
import ./today

const storage_key = "night"

live saved =
  storage.slot(storage_key, Journal(Venue.grand.hotel()), on.outside_change: session.settle())

pub live journal = @saved.value

// Returns false if another tab has played on unheard, and this one then shows that tab's night.
pub fn save(next: Moves, given_up: Night? = none, opened_as: Day? = none) -> Bool {
  proved require may_follow(session.moves, session.night, next, given_up)

  exchange(next, given_up: given_up, opened_as: opened_as) is not none
}

// Saves in the same way, and returns the journal that was replaced, so that it can be put back.
pub fn exchange(next: Moves, given_up: Night? = none, opened_as: Day? = none) -> Journal? {
  proved require may_follow(session.moves, session.night, next, given_up)

  (seen, now) = (copy @journal, today.read_clock())
  @saved.change(it => {
    replaced = copy it
    if it.accept(seen, next, opened_as, now) { some(replaced) } else { none }
  })
}

// Practice ends only with a fresh night. A night that's under way goes on, unless it's the one that
// the player has given up.
spec fn may_follow(moves: Moves, night: Night, next: Moves, given_up: Night?) -> Bool {
  (next.is_practice or not moves.is_practice or next == Moves(next.hotel))
    and (not night.is_under_way()
      or (next.hotel == moves.hotel and not next.floors.is_empty())
      or (given_up is some(asked_about) and night.continues(asked_about)))
}

// The slot keeps a change that the browser has refused, and would save it with the next move.
pub fn put_back(replaced: Journal) { @saved.change(it => it = copy replaced) }

// What a reload would find. It's older than `journal` if the browser has refused a save.
pub fn after_reload() -> Journal? {
  json.try_decode<Journal>(try Storage.get(:local, storage_key))
}
