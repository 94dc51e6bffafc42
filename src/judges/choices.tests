// Judges which compartment a parcel is given: low doors are spared, and stacks are kept together.
import ../day { Compartment, Day, Parcel }
import ./days { each_day, full_days, random_day, unsettled_days }
import ./terms { can_hold, compartment_of, held_in, is_in_broken, is_overdue, is_suitable, planned }

test "no parcel is sent to a low door if a higher one of the same kind is left for it" (seed: u32) {
  for plan in (full_days(seed) + [random_day(seed)]).map(planned) {
    for parcel in plan.after {
      low = compartment_of(plan.day, parcel) else continue

      // A stack isn't split, and no move is spent on this.
      stack = if low.kind is :locker { held_in(low, plan.after) } else { [parcel] }
      if stack.any(each => plan.day.parcels.has(each)) { continue }
      for high in plan.day.compartments.filter(each => each.kind == low.kind) {
        is_spare = plan.day.households.any(each => {
          each.reach is some(reach) and low.door_height <= reach < high.door_height
        })

        if is_spare and is_suitable(high, parcel) {
          expect not can_hold(high, held_in(high, plan.after) + stack)
        }
      }
    }
  }
}

test "a household's arrivals don't take a locker if they fit in its other one" (seed: u32) {
  plan = planned(each_day(seed))
  lockers = plan.day.compartments.filter(
    each => each.kind is :locker and held_in(each, plan.after).size > 0
  )
  for locker in lockers {
    stack = held_in(locker, plan.after)
    if not stack.all(parcel => plan.is_arrival(parcel)) { continue }
    for other in lockers.filter(each => each != locker and is_suitable(each, stack[0])) {
      expect not can_hold(other, held_in(other, plan.after) + stack)
    }
  }
}

// How many households need a low door, and can use this one.
fn scarcity(sample: Day, compartment: Compartment) -> Int {
  sample.households.count(each => each.reach is some(reach) and compartment.door_height <= reach)
}

test "a household isn't sent to two lockers while one that takes it all stands idle" (seed: u32) {
  for plan in (full_days(seed) + unsettled_days(seed)).map(planned) {
    // As NOTES.md says, a stack may be split by a locker that comes free after its turn. So this
    // counts those that start empty, and no household whose stale box may be leaving one.
    lockers = plan.day.compartments.filter(
      each => each.kind is :locker and held_in(each, plan.day.parcels).is_empty()
    )
    idle = lockers.filter(each => held_in(each, plan.after).is_empty())
    given = lockers.filter(each => not idle.has(each))
    for index, first in given {
      for second in given[..index] {
        stack = held_in(first, plan.after) + held_in(second, plan.after)
        if plan.after.any(each => each.household == stack[0].household and is_overdue(each)) {
          continue
        }

        for spare in idle.filter(each => is_suitable(each, stack[0])) {
          if scarcity(plan.day, spare)
              > min(scarcity(plan.day, first), scarcity(plan.day, second)) {
            continue
          }

          expect not can_hold(spare, stack)
        }
      }
    }
  }
}

fn at_desk_if_broken(sample: Day, parcel: Parcel) -> Parcel {
  if is_in_broken(sample, parcel) { Parcel { ..parcel, location: none } } else { parcel }
}

test "with moves enough, a broken compartment's parcels are placed as arrivals are" (seed: u32) {
  for limited in full_days(seed) + unsettled_days(seed) {
    if not limited.parcels.any(parcel => is_in_broken(limited, parcel)) { continue }
    sample = Day { ..limited, max_moves: limited.parcels.size }
    twin = Day { ..sample, parcels: sample.parcels.map(each => at_desk_if_broken(sample, each)) }
    expect planned(sample).after.map(each => at_desk_if_broken(sample, each)) == planned(twin).after
  }
}
