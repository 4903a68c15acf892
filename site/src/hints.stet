// Asking for a hint, which makes the night practice. It's held back if a reload would undo that.
import ./hotel { Floor }
import ./journal { Journal }
import ./questions
import ./saving
import ./session
import ./today

pub type Hint = given(Floor) | held_back

// What became of the last hint, until the player makes a trip or the night is replaced.
pub var latest: Hint? = none
tested claim @latest is not some(:given(_)) or session.is_practice

pub fn forget() { @latest = none }

// The player is asked first if the hint would cost them the shift.
pub action ask() {
  skip if running

  if session.is_riding or not session.night.can_test(session.position.highest) { return }
  asked_about = copy session.moves
  if session.stake_now() is some(stake) and not await questions.confirm_hint(stake) { return }

  // Another tab may have played on while the question was open.
  if session.moves == asked_about { take_hint() }
}

fn take_hint() {
  // If there's a best floor, the night is saved as practice. Even a refusal could give it away.
  // Unless this tab is behind, the player then gets the hint, or gets their night back.
  claim if (old session.moves).with_hint(old session.night) is some((_, hinted)) {
    saving.exchange(hinted) called
      and (saving.exchange(hinted) returned none or advise called or hold_back called)
  }

  (floor, hinted) = session.moves.with_hint(session.night) else return
  unhinted = saving.exchange(hinted) else return
  if would_count_after_reload() { hold_back(unhinted) } else { advise(floor) }
}

// If the browser has refused a save, it may still hold the trips from before the hint.
fn would_count_after_reload() -> Bool {
  kept = saving.after_reload() else return false
  not kept.is_practice(today.day) and not kept.moves().floors.is_empty()
}

fn advise(floor: Floor) {
  session.choose(floor)
  @latest = :given(floor)
}

fn hold_back(unhinted: Journal) {
  saving.put_back(unhinted)
  @latest = :held_back
}
