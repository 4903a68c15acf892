// One night's play, from the first trip until the limit is named or the night is lost.
import ./choices
import ./hotel { Floor, Hotel, longest_trip }
import ./minimax { is_best, least_time, worst_outcome, worst_time }
import ./plan { Plan }
import ./position { Outcome, Position, opening }

// Dawn comes this many minutes after the target time.
pub const grace = 30

// One test. The cards are numbered from 1, in the order that they're used.
pub data Trip { from: Position, floor: Floor, card: Int, outcome: Outcome, minutes: Int }
  where from.can_test(floor) and 0 <= minutes <= longest_trip

pub fn Trip.new(hotel: Hotel, from: Position, floor: Floor, outcome: Outcome) -> Trip {
  proved require from.can_test(floor)

  minutes = from.minutes_for(hotel, floor, outcome)
  Trip { from, floor, card: card_in_hand(hotel, from), outcome, minutes }
}

pub fn Trip.to(self) -> Position { @from.after(@floor, @outcome) }

pub fn Trip.agrees_with(self, limit: Int) -> Bool { (@outcome == :survived) == (@floor <= limit) }

pub type Ending = found(limit: Floor) | wrong(named: Floor, limit: Floor) | stranded | too_late

pub type Night {
  pub readonly plan: Frozen<Plan>,
  pub readonly trips: List<Trip>,
  pub readonly position: Position,
  pub readonly spent: Int,
  named: Floor?,
}
  // The limits that are left are exactly those that agree with every answer. A Position always
  // leaves at least one, so the hotel never contradicts itself.
  claim @position.highest <= @plan.hotel.floors
  claim every trip in @trips { trip.from.highest <= @plan.hotel.floors }
  claim every limit in 0..=@plan.hotel.floors {
    @position.allows(limit) == every trip in @trips { trip.agrees_with(limit) }
  }
  // Each death costs a card, and a card that has died is never tried again.
  claim @position.cards == @plan.hotel.cards - @trips.count(trip => trip.outcome == :died)
  claim every trip in @trips {
    1 <= trip.card <= @plan.hotel.cards
      and trip.card + (if trip.outcome == :died { 1 } else { 0 })
        <= card_in_hand(@plan.hotel, @position)
  }
  claim every later in 0..@trips.size {
    every earlier in 0..later {
      if @trips[earlier].outcome == :died { @trips[earlier].card < @trips[later].card }
    }
  }
  // Every answer was the hotel's worst, with ties going against the card.
  claim every trip in @trips {
    trip.outcome == worst_outcome(@plan.hotel, trip.from, trip.floor)
  }
  // Each trip starts where the last one left the porter, and is charged at this hotel's prices.
  claim is_walk(@plan.hotel, @trips) and @position == position_after(@plan.hotel, @trips)
  // No trip is free.
  claim every trip in @trips { trip.minutes >= 1 }
  // The floors alone decide the trips, so they're all that has to be saved.
  claim @trips == played(@plan.hotel, @trips.map(trip => trip.floor))
  // Each trip rules out a limit, so a night can't go on for ever, and nor can its clock.
  claim @trips.size + @position.highest - @position.lowest <= @plan.hotel.floors
  claim 0 <= @spent <= longest_trip * @trips.size
  // The clock is the sum of the trips, and nobody finds the limit in less than the target.
  claim @spent == @trips.sum(trip => trip.minutes)
  claim @position.is_stranded()
    or @spent + least_time(@plan.hotel, @position) >= least_time(@plan.hotel, opening(@plan.hotel))
  // A night that can still meet the target has tested nothing but best floors.
  claim @position.is_stranded()
    or @spent + least_time(@plan.hotel, @position) > least_time(@plan.hotel, opening(@plan.hotel))
    or every trip in @trips { is_best(@plan.hotel, trip.from, trip.floor) }

pub spec fn position_after(hotel: Hotel, trips: [Trip]) -> Position {
  last = trips.last() else return opening(hotel)
  last.to()
}

pub spec fn is_walk(hotel: Hotel, trips: [Trip]) -> Bool {
  every i, trip in trips {
    trip.from == position_after(hotel, trips[..i])
      and trip == Trip(hotel, trip.from, trip.floor, trip.outcome)
  }
}

// The trips that are made when these floors are asked for in turn. One is passed over only if its
// answer is known, the cards are gone, or dawn has come.
pub spec fn played(hotel: Hotel, floors: [Floor]) -> [Trip] {
  claim result.size <= floors.size

  floor = floors.last() else return []
  before = played(hotel, floors[..floors.size - 1])
  from = position_after(hotel, before)
  if not from.can_test(floor) { return before }
  if before.sum(trip => trip.minutes) >= least_time(hotel, opening(hotel)) + grace { return before }
  before + [Trip(hotel, from, floor, worst_outcome(hotel, from, floor))]
}

pub fn card_in_hand(hotel: Hotel, position: Position) -> Int { hotel.cards - position.cards + 1 }

pub fn Night.new(plan: Frozen<Plan>) -> Night {
  claim result.plan.hotel == plan.hotel and result.position == opening(plan.hotel)
  claim result.trips.is_empty() and result.named is none

  Night { plan, trips: [], position: opening(plan.hotel), spent: 0, named: none }
}

// The minutes from the start of the night until dawn.
pub fn Night.dawn(self) -> Int {
  claim result == least_time(@plan.hotel, opening(@plan.hotel)) + 30
  claim never panics
  claim terminates

  @plan.target() + grace
}

// It's none while the night is still being played.
pub fn Night.ending(self) -> Ending? {
  claim (result is none) == (not @position.is_stranded() and @spent < @dawn() and @named is none)

  // A night is won only in time, and only by naming the one limit that the answers leave.
  claim (result is some(:found(_)))
    == (@position.is_solved() and @named == @position.lowest and @spent < @dawn())
  claim if result is some(:found(limit)) { @named == limit }

  // A limit that's shown to refute a guess agrees with the answers too.
  claim if result is some(:wrong(named, limit)) {
    @named == named and limit != named and @position.allows(limit)
  }

  // A lost night is put down to the right cause. Running out of cards comes before the dawn.
  claim (result is some(:stranded)) == @position.is_stranded()
  claim (result is some(:too_late)) == (not @position.is_stranded() and @spent >= @dawn())

  claim never panics
  claim terminates

  if @position.is_stranded() { return Ending.stranded }
  if @spent >= @dawn() { return Ending.too_late }
  named = try @named
  if named != @position.highest { return Ending.wrong(named, @position.highest) }
  if named != @position.lowest { return Ending.wrong(named, @position.lowest) }
  Ending.found(named)
}

// A night that has been solved is still under way until its limit is named.
pub fn Night.is_under_way(self) -> Bool {
  claim result
    == (@trips.size > 0 and not @position.is_stranded() and @spent < @dawn() and @named is none)
  claim never panics
  claim terminates

  not @trips.is_empty() and @ending() is none
}

// Whether this is the same night as `earlier`, perhaps with more trips.
pub fn Night.continues(self, earlier: Night) -> Bool {
  claim never panics
  claim terminates

  @plan.hotel == earlier.plan.hotel
    and earlier.trips.size <= @trips.size
    and @trips[..earlier.trips.size] == earlier.trips
}

// While the night is open, a floor can be tested just when the limits that are left disagree on it.
pub fn Night.can_test(self, floor: Int) -> Bool {
  claim result == (@ending() is none and @position.lowest < floor <= @position.highest)

  @ending() is none and @position.can_test(floor)
}

pub fn Night.can_name(self, floor: Int) -> Bool {
  claim result == (@ending() is none and @position.lowest <= floor <= @position.highest)

  @ending() is none and @position.allows(floor)
}

// The two ways that testing a floor could go. There are none if it can't be tested.
pub fn Night.prospects(self, floor: Floor) -> List<Trip> {
  spec hotel = @plan.hotel
  spec ride = hotel.per_trip + hotel.per_floor * (floor - @position.porter)
  claim result.size == if @can_test(floor) { 2 } else { 0 }
  claim every trip in result { trip == Trip(hotel, @position, floor, trip.outcome) }
  claim if @can_test(floor) {
    result[0].outcome == :survived
      and result[0].minutes == ride
      and result[1].outcome == :died
      and result[1].minutes == ride + hotel.per_floor * floor + hotel.per_return
  }

  claim never panics
  claim terminates

  if not @can_test(floor) { return [] }
  Outcome.all.map(outcome => Trip(@plan.hotel, @position, floor, outcome))
}

// Rides to a floor and tries a card there. Returns false if that isn't allowed now.
pub fn Night.try_card(edit self, floor: Floor) -> Bool {
  spec hotel = old @plan.hotel
  spec from = old @position
  claim result == (old self).can_test(floor)
  claim if not result { identical(self, old self) }
  claim @plan.hotel == hotel and @named == old @named
  claim if result {
    @trips == old @trips + [Trip(hotel, from, floor, worst_outcome(hotel, from, floor))]
  }

  // The porter pays for the trip and its distance, and for the way back if the card dies.
  claim if result {
    trip = @trips[@trips.size - 1]
    way_back = if trip.outcome == :died { hotel.per_floor * floor + hotel.per_return } else { 0 }
    trip.from == from
      and trip.floor == floor
      and trip.minutes == hotel.per_trip + hotel.per_floor * (floor - from.porter) + way_back
      and @position.porter == if trip.outcome == :died { 0 } else { floor }
  }

  // The trip is one of the two that were offered, and the clock moves by the price that was shown.
  claim if result {
    trip = @trips[@trips.size - 1]
    (old self).prospects(floor)[if trip.outcome == :died { 1 } else { 0 }] == trip
      and @spent == old @spent + trip.minutes
  }

  // Of the two answers, the hotel gives the one that makes the night longer.
  claim if result {
    if from.after(floor, :died).is_stranded() {
      @position.is_stranded()
    } else {
      @spent + least_time(hotel, @position) == old @spent + worst_time(hotel, from, floor)
    }
  }

  if not @can_test(floor) { return false }
  proof choices.no_floor_is_quicker(hotel, from, min(floor, from.reach()), from.reach())
  outcome = choices.answer(@plan.value, @position, floor)
  made = Trip(@plan.hotel, @position, floor, outcome)
  @position = @position.after(floor, outcome)
  @spent += made.minutes
  @trips.push(made)
  true
}

// Names the limit, which ends the night. Returns false if the answers already rule that floor out.
pub fn Night.name_limit(edit self, floor: Floor) -> Bool {
  claim result == (old self).can_name(floor)
  claim identical(self, Night { ..old self, named: if result { floor } else { old @named } })

  if not @can_name(floor) { return false }
  @named = floor
  true
}

// The night in which these floors are tested, and then this limit is named. Any step that the rules
// refuse is left out, so that a saved night can't break them.
pub fn replay(plan: Frozen<Plan>, floors: [Floor], named: Floor? = none) -> Night {
  claim result.plan.hotel == plan.hotel and result.trips == played(plan.hotel, floors)
  claim (result.named is not none)
    == (named is some(floor) and Night { ..result, named: none }.can_name(floor))
  claim result.named is none or result.named == named
  claim never panics
  claim terminates

  var night = Night(plan)
  for at, floor in floors {
    invariant night.plan.hotel == plan.hotel and night.named is none
    invariant night.trips == played(plan.hotel, floors[..at])

    prove floors[..at + 1][..at] == floors[..at]
    _ = night.try_card(floor)
  }

  if named is some(floor) { _ = night.name_limit(floor) }
  night
}

// Whatever is tested later, and whatever is named, the earlier answers stay as they were.
pub proof fn answers_stand(plan: Frozen<Plan>, floors: [Floor], count: Size, named: Floor?) {
  require count <= floors.size

  spec before = replay(plan, floors[..count]).trips
  spec after = replay(plan, floors, named: named).trips
  claim before.size <= after.size and after[..before.size] == before

  played_grows(plan.hotel, floors, count)
}

// Replaying the floors of a night's first trips gives just those trips. So the player gets the same
// night back after a reload, and the same answers on going back.
pub proof fn floors_bring_back(night: Night, count: Size) {
  require count <= night.trips.size

  spec floors = night.trips.map(trip => trip.floor)
  claim replay(night.plan, floors[..count]).trips == night.trips[..count]

  played_grows(night.plan.hotel, floors, count)
}

proof fn played_grows(hotel: Hotel, floors: [Floor], count: Size) {
  require count <= floors.size

  spec before = played(hotel, floors[..count])
  spec after = played(hotel, floors)
  claim 0 <= after.size - before.size <= floors.size - count and after[..before.size] == before

  if count < floors.size { played_grows(hotel, floors[..floors.size - 1], count) }
}
