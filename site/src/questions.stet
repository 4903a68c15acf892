// What the player is asked before a move that would lose them something. Each question returns true
// if they agree, and keeps the words that it opened with.
import widgets/dialog
import ./daily
import ./hotel { Floor }
import ./journal { Stake }
import ./position { Position }
import ./words

pub fn confirm_guess(floor: Floor, position: Position) -> Bool {
  await dialog.confirm(
    "Name {words.floor_name(floor)} as the limit?",
    detail: "It could be anything from {words.limits(position)}, and this hotel never lets a guess be right.",
    accept: "Guess anyway",
    decline: "Keep testing",
    is_destructive: true,
  )
}

pub fn confirm_hint(stake: Stake) -> Bool {
  at_stake: Text = match stake {
    :tonight(_) => "Tonight's try"
    :other_date(day) => "The try for {daily.date_of(day)}"
  }

  await dialog.confirm(
    "Take a hint?",
    detail: "{at_stake} will be lost. Its result will be “took a hint”, and the night will go on as practice.",
    accept: "Take the hint",
    decline: "Keep playing",
    is_destructive: true,
  )
}

pub fn confirm_giving_up(stake: Stake?) -> Bool {
  detail: Text = match stake {
    some(:tonight(day)) =>
      "Tonight's try will be lost, and the result for {daily.date_of(day)} will be “gave up”."
    some(:other_date(day)) =>
      "The try for {daily.date_of(day)} will be lost, and its result will be “gave up”."
    none => "Your trips so far will be lost, and a fresh night will start."
  }

  await dialog.confirm(
    "Give up this night?",
    detail: detail,
    accept: "Give it up",
    decline: "Keep playing",
    is_destructive: true,
  )
}
