// Judges who gets the places and the lockers, when there aren't enough of them.
import ../day { Parcel }
import ./days { full_days, mixed_days, unsettled_days }
import ./terms {
  Planned, can_hold, compartment_of, held_in, is_in_broken, is_overdue, is_suitable, is_too_high,
  merit, planned,
}

test "a parcel loses its locker for a shelf only to one that outranks it" (seed: u32) {
  for plan in full_days(seed).map(planned) { expect not plan.has_ousted() }
}

// Whether the parcel started at the desk or in a broken compartment, and so could wait there.
fn Planned.could_wait(self, parcel: Parcel) -> Bool {
  @is_arrival(parcel) or is_in_broken(@day, @before(parcel))
}

fn Planned.had_to_be_placed(self, parcel: Parcel) -> Bool {
  not is_overdue(parcel) and (@could_wait(parcel) or is_too_high(@day, @before(parcel)))
}

test "no parcel is denied a place, or a locker, for a lesser one that could wait" (seed: u32) {
  for plan in (mixed_days(seed) + full_days(seed) + unsettled_days(seed)).map(planned) {
    for parcel in plan.after.filter(each => plan.had_to_be_placed(each)) {
      if plan.move_cost(parcel) > plan.moves_left() { continue }
      is_on_shelf = compartment_of(plan.day, parcel)?.kind == :shelf
      for compartment in plan.day.compartments.filter(each => is_suitable(each, parcel)) {
        if plan.is_in_need(parcel) or (is_on_shelf and compartment.kind is :locker) {
          entitled = held_in(compartment, plan.after)
            .filter(each => not plan.could_wait(each) or merit(each) >= merit(parcel))
          expect not can_hold(compartment, entitled + [parcel])
        }
      }
    }
  }
}

test "no parcel gets a shelf if it could trade with lesser ones sent to a locker" (seed: u32) {
  for plan in (full_days(seed) + unsettled_days(seed)).map(planned) {
    for parcel in plan.after.filter(each => plan.had_to_be_placed(each)) {
      shelf = compartment_of(plan.day, parcel) else continue
      if shelf.kind is not :shelf or plan.is_in_need(parcel) { continue }
      for locker in plan.day.compartments.filter(each => each.kind is :locker) {
        held = held_in(locker, plan.after)
        for coming in held.map(each => List.filled(1, each)) + [held] {
          if coming.all(each => plan.had_to_be_placed(each) and plan.move_cost(each) == 0) {
            expect not plan.could_trade(parcel, [parcel], shelf, coming, locker)
          }
        }
      }
    }
  }
}
