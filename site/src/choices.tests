import ./position { opening }
import ./samples { grand }

// Each trip costs 10 and a minute a floor, and the desk takes 5.
const inn = Hotel { floors: 4, cards: 2, per_floor: 1, per_trip: 10, per_return: 5 }

test "the hotel gives the answer that leaves more to do" {
  plan = Plan(inn)

  // Floor 2 takes 12. If the card dies, that's 7 to return, and 11 + 6 to lose the other on
  // floor 1.
  expect time_after(plan, opening(inn), 2, :died) == 12 + 7 + 17

  // If it survives, floors 3 and 4 take 11 each, and it's 9 to return from the top.
  expect time_after(plan, opening(inn), 2, :survived) == 12 + 22 + 9
  expect answer(plan, opening(inn), 2) == :survived
  expect answer(plan, opening(inn), 4) == :died
}

test "the hotel kills a last card that skips a floor" {
  plan = Plan(inn)
  last_card = Position { lowest: 0, highest: 4, cards: 1, porter: 0 }
  expect answer(plan, last_card, 1) == :survived
  expect answer(plan, last_card, 2) == :died
  expect minutes_lost(plan, last_card, 2) is none
}

test "the card dies on a tie" {
  hotel = Hotel { floors: 7, cards: 3, per_floor: 0, per_trip: 10, per_return: 0 }
  expect answer(Plan(hotel), opening(hotel), 4) == :died
}

test "thirty floors begin on the sixteenth" {
  plan = Plan(grand)
  expect best_floor(plan, opening(grand)) == 16
  expect minutes_lost(plan, opening(grand), 16) == 0
  expect minutes_lost(plan, opening(grand), 15) == 4
  expect minutes_lost(plan, opening(grand), 10) == 16
}
