// Judges how the moves are spent, on generated days that start with a full room. A plan that breaks
// one of these rules is rare, so each seed gives many days.
import ../day { Compartment, Parcel }
import ./days { chained_days, full_days, unsettled_days }
import ./terms {
  Planned, can_hold, compartment_of, held_in, is_overdue, is_suitable, merit, planned,
}

// The compartments that would be better for the parcel than where the plan leaves it.
fn Planned.wishes(self, parcel: Parcel) -> List<Compartment> {
  suitable = @day.compartments.filter(each => is_suitable(each, parcel))
  if @is_in_need(parcel) { return suitable }
  is_shelved = @is_arrival(parcel) and compartment_of(@day, parcel)?.kind == :shelf
  suitable.filter(each => is_shelved and each.kind is :locker)
}

// What the compartment holds, but for arrivals that should give way to this parcel.
fn Planned.rivals(self, parcel: Parcel, compartment: Compartment) -> List<Parcel> {
  held_in(compartment, @after).filter(each => not @is_arrival(each) or merit(each) >= merit(parcel))
}

// The plan, but with each stale box left where it was if it's in nobody's way there.
fn Planned.without_idle_moves(self) -> Planned {
  var after = copy @after
  for index, before in @day.parcels {
    origin = compartment_of(@day, before) else continue
    if after[index] == before or not is_overdue(before) { continue }
    if can_hold(origin, held_in(origin, after) + [before]) { after[index] = before }
  }

  Planned { day: @day, after }
}

fn subsets(parcels: [Parcel]) -> List<List<Parcel>> {
  var found: List<List<Parcel>> = [[]]
  for parcel in parcels { found += found.map(each => each + [parcel]) }
  found
}

// Whether the parcel could go in the compartment if some stale boxes left it, in this many moves.
fn Planned.could_admit(self, parcel: Parcel, compartment: Compartment, moves: Int) -> Bool {
  rivals = @rivals(parcel, compartment)
  subsets(rivals.filter(is_overdue)).any(leaving => {
    leaving.size + @move_cost(parcel) <= moves
      and can_hold(compartment, rivals.filter(each => not leaving.has(each)) + [parcel])
  })
}

test "no parcel waits for a move that went to a box which was in nobody's way" (seed: u32) {
  for plan in full_days(seed).map(planned) {
    thrifty = plan.without_idle_moves()
    for parcel in plan.after {
      for compartment in plan.wishes(parcel) {
        expect not thrifty.could_admit(parcel, compartment, thrifty.moves_left())
      }
    }
  }
}

// Whether this parcel's move is what lets others that were moved have a locker, which its owner
// left for a shelf.
fn Planned.upholds_chain(self, index: Size, claimant: Parcel) -> Bool {
  locker = compartment_of(@day, @after[index]) else return false
  var after = copy @after
  after[index] = @day.parcels[index]
  called_off = Planned { day: @day, after }
  called_off.has_ousted() and not called_off.rivals(claimant, locker).is_empty()
}

test "no stored parcel stays in an unfit place for a move that went to a lesser one" (seed: u32) {
  for plan in (full_days(seed) + chained_days(seed)).map(planned) {
    for parcel in plan.after.filter(each => plan.is_in_need(each) and not plan.is_arrival(each)) {
      for index, other in plan.day.parcels {
        origin = compartment_of(plan.day, other) else continue
        if plan.after[index] == other or merit(other) >= merit(parcel) { continue }
        if is_suitable(origin, parcel) or plan.upholds_chain(index, parcel) { continue }
        if not can_hold(origin, plan.rivals(parcel, origin) + [other]) { continue }
        for compartment in plan.wishes(parcel) {
          expect not plan.could_admit(parcel, compartment, plan.moves_left() + 1)
        }
      }
    }
  }
}

test "no parcel is left in need while another could step aside for it" (seed: u32) {
  for plan in full_days(seed).map(planned) {
    for parcel in plan.after.filter(each => plan.is_in_need(each)) {
      for compartment in plan.wishes(parcel) {
        held = held_in(compartment, plan.after)
        for other in held {
          if plan.move_cost(parcel) + plan.move_cost(other) > plan.moves_left() { continue }
          if not can_hold(compartment, held.filter(each => each != other) + [parcel]) { continue }
          for to in plan.day.compartments.filter(each => each != compartment) {
            if compartment.kind is :locker and to.kind is :shelf and merit(other) >= merit(parcel) {
              continue
            }

            expect not is_suitable(to, other) or not can_hold(to, held_in(to, plan.after) + [other])
          }
        }
      }
    }
  }
}

test "the moves that are left over go to the oldest boxes" (seed: u32) {
  for plan in full_days(seed).map(planned) {
    kept = plan.after.filter(parcel => is_overdue(parcel) and parcel.location != "back room")
    for index, before in plan.day.parcels {
      origin = compartment_of(plan.day, before) else continue
      if plan.after[index].location != "back room" { continue }
      if not can_hold(origin, held_in(origin, plan.after) + [before]) { continue }
      expect kept.all(parcel => parcel.arrived >= before.arrived)
    }
  }
}

// What the parcel has to trade: its own place, or a locker of its household's, whose stack would
// go along with it.
fn Planned.offers(self, parcel: Parcel) -> List<(Compartment, List<Parcel>)> {
  var found = List<(Compartment, List<Parcel>)>()
  for from in @day.compartments {
    held = held_in(from, @after)
    if held.has(parcel) { found.push((from, [parcel])) }
    if from.kind is :locker and held.any(each => each.household == parcel.household) {
      found.push((from, held.filter(each => each != parcel) + [parcel]))
    }
  }

  found
}

test "no parcel is left in need while it could trade places, alone or with its stack" (seed: u32) {
  for plan in full_days(seed).map(planned) {
    for parcel in plan.after.filter(each => plan.is_in_need(each)) {
      for (from, going) in plan.offers(parcel) {
        for to in plan.wishes(parcel).filter(each => each != from) {
          held = held_in(to, plan.after)
          for coming in held.map(each => List.filled(1, each)) + [held] {
            expect not plan.could_trade(parcel, going, from, coming, to)
          }
        }
      }
    }
  }
}

test "no parcel waits for room that a lesser one was moved into, and could give back" (seed: u32) {
  for plan in full_days(seed).map(planned) {
    for parcel in plan.after.filter(each => plan.is_in_need(each)) {
      for index, other in plan.day.parcels {
        origin = compartment_of(plan.day, other) else continue
        taken = compartment_of(plan.day, plan.after[index]) else continue
        if taken == origin or merit(other) >= merit(parcel) { continue }
        if is_suitable(origin, parcel) or not is_suitable(taken, parcel) { continue }
        if plan.upholds_chain(index, parcel) { continue }
        if not can_hold(origin, plan.rivals(parcel, origin) + [other]) { continue }
        staying = plan.rivals(parcel, taken).filter(each => each.id != other.id)
        expect not can_hold(taken, staying + [parcel])
      }
    }
  }
}

// The plan, but with these parcels where their records say. It's none if that would overfill a
// compartment, share a locker, take too many moves or oust a parcel.
fn Planned.amended(self, changed: [Parcel]) -> Planned? {
  after = @after.map(parcel => changed.first_where(each => each.id == parcel.id) else parcel)
  plan = Planned { day: @day, after }
  does_fit = @day.compartments.all(each => can_hold(each, held_in(each, plan.after)))
  if does_fit and plan.moves_left() >= 0 and not plan.has_ousted() { plan } else { none }
}

// The ways for `room`, which a parcel leaves, to make up for taking back some of `origin`. If they
// aren't the same, a parcel that was sent to `origin` goes to `room`, and not from behind a door to
// a shelf.
fn Planned.diversions(self, origin: Compartment, room: Compartment) -> List<List<Parcel>> {
  if origin == room { return [[]] }
  if room.kind is :shelf and origin.kind is not :shelf { return [] }
  held_in(origin, @after)
    .filter(each => @move_cost(each) == 0 and is_suitable(room, each))
    .map(each => List.filled(1, Parcel { ..each, location: room.id }))
}

test "no parcel stays warm or out of reach if it could move in a lesser one's stead" (seed: u32) {
  for plan in (full_days(seed) + unsettled_days(seed)).map(planned) {
    for parcel in plan.after.filter(each => plan.is_in_need(each)) {
      room = compartment_of(plan.day, parcel) else continue
      for index, other in plan.day.parcels {
        origin = compartment_of(plan.day, other) else continue
        if plan.after[index] == other or merit(other) >= merit(parcel) { continue }
        for diverted in plan.diversions(origin, room) {
          for to in plan.wishes(parcel) {
            expect plan.amended([Parcel { ..parcel, location: to.id }, other] + diverted) is none
          }
        }
      }
    }
  }
}
