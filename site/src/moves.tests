import ./night { replay }
import ./plan { Plan }

type Step = ride(u8) | name | hint | go_back(u8)

test "a night is practice just when it has had help since it was fresh" (
  hotel: Hotel,
  steps: List<Step>,
) {
  plan = Frozen.of(Plan(hotel))
  var moves = Moves(hotel), was_helped = false
  for step in steps {
    night = replay(plan, moves.floors, named: moves.named)
    match step {
      :ride(rise) => moves = moves.with_trip(night, min(night.position.lowest + 1 + rise % 4, 40))
      :name => moves = moves.with_name(night.position.lowest)
      :hint => if moves.with_hint(night) is some((_, hinted)) {
        (moves, was_helped) = (hinted, true)
      }
      :go_back(pick) => {
        kept = Int(pick) % (night.trips.size + 1)
        (moves, was_helped) = (rewound(night, kept), kept > 0)
        expect replay(plan, moves.floors, named: moves.named).trips == night.trips[..kept]
      }
    }

    expect moves.is_practice == was_helped and moves.hotel == hotel
    expect json.decode<Moves>(json.encode(moves)) == moves
  }
}
