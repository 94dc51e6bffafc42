// Plans many small, crowded days, and judges each plan by rules that are written from the spec.
import ../day { Compartment, Day, MovesMade, Parcel }
import ../notices { pickup_notices }
import ../plan { make_plan }
import ../report
import ../samples { days_ago }
import ./days { each_day, full_days, random_day, unsettled_days }
import ./terms {
  can_hold, compartment_of, held_in, is_in_broken, is_overdue, is_suitable, is_warm, planned,
  reach_of, stances_fit, turnings,
}

test "every compartment can hold what it's given, turned as the plan says" (seed: u32) {
  sample = each_day(seed)
  outcomes = make_plan(sample).outcomes
  expect outcomes.map(outcome => outcome.parcel) == sample.parcels
  expect outcomes.all(outcome => turnings(outcome.parcel).has(outcome.stance))
  for compartment in sample.compartments {
    held = outcomes.filter(outcome => outcome.location == compartment.id)
    expect can_hold(compartment, held.map(outcome => outcome.parcel))
    expect stances_fit(compartment, held.map(outcome => outcome.stance))
  }
}

test "parcels go only where they should, and the moves are within the limit" (seed: u32) {
  plan = planned(each_day(seed))
  for parcel in plan.after {
    if parcel.location == plan.before(parcel).location { continue }
    if compartment_of(plan.day, parcel) is some(compartment) {
      expect is_suitable(compartment, parcel) and not is_overdue(parcel)
    } else {
      expect parcel.location == "back room" and is_overdue(parcel)
    }
  }

  expect plan.moves_left() >= 0
  for parcel in plan.after.filter(each => is_overdue(each) and each.location != "back room") {
    expect plan.moves_left() == 0 and not plan.is_arrival(parcel)
  }
}

test "each parcel is listed once, and its household hears what it needs to" (seed: u32) {
  sample = each_day(seed)
  plan = make_plan(sample)
  lines = report.placement_list(plan).lines().map(line => "{line}")
  notices = pickup_notices(plan)
  for index, parcel in planned(sample).after {
    [line] = lines.filter(each => each.starts_with("  {parcel.id} ")) else panic("not listed once")
    is_urgent = is_warm(sample, parcel)
    expect line.contains(" {parcel.location else "desk"}  ")
    expect line.contains("COLLECT NOW") == is_urgent

    told = notices.filter(notice => notice.parcels.any(each => each.parcel.id == parcel.id))
    expect told.all(notice => notice.household == parcel.household)
    is_unchanged = parcel.location is not none and parcel.location == sample.parcels[index].location
    if is_urgent or not is_unchanged { expect told.size == 1 }
    if is_urgent { expect "{told[0]}".contains("COLLECT NOW") }
  }
}

test "a plan that's been carried out can be the next day's contents" (seed: u32) {
  sample = each_day(seed)
  next = Day { ..sample, date: days_ago(-1), parcels: planned(sample).after }
  expect make_plan(next).outcomes.size == sample.parcels.size
}

test "a parcel isn't moved from a good place that it could have kept" (seed: u32) {
  plan = planned(each_day(seed))
  for index, parcel in plan.day.parcels {
    origin = compartment_of(plan.day, parcel) else continue
    if plan.after[index].location == parcel.location or is_overdue(parcel) { continue }
    if is_warm(plan.day, parcel) or origin.door_height > reach_of(parcel) { continue }
    if origin.is_out_of_order { continue }
    expect not can_hold(origin, held_in(origin, plan.after) + [parcel])
  }
}

test "a household's arrivals don't take a locker if they fit in its other one" (seed: u32) {
  plan = planned(each_day(seed))
  lockers = plan.day.compartments.filter(
    each => each.kind is :locker and held_in(each, plan.after).size > 0
  )
  for locker in lockers {
    stack = held_in(locker, plan.after)
    if not stack.all(parcel => plan.is_arrival(parcel)) { continue }
    for other in lockers.filter(each => each != locker and is_suitable(each, stack[0])) {
      expect not can_hold(other, held_in(other, plan.after) + stack)
    }
  }
}

test "no parcel is sent to a low door if a higher one of the same kind is left for it" (seed: u32) {
  for plan in (full_days(seed) + [random_day(seed)]).map(planned) {
    for parcel in plan.after {
      low = compartment_of(plan.day, parcel) else continue

      // A stack isn't split, and no move is spent on this.
      stack = if low.kind is :locker { held_in(low, plan.after) } else { [parcel] }
      if stack.any(each => plan.day.parcels.has(each)) { continue }
      for high in plan.day.compartments.filter(each => each.kind == low.kind) {
        is_spare = plan.day.households.any(each => {
          each.reach is some(reach) and low.door_height <= reach < high.door_height
        })

        if is_spare and is_suitable(high, parcel) {
          expect not can_hold(high, held_in(high, plan.after) + stack)
        }
      }
    }
  }
}

// So all that's judged of a plan's moves also holds of what's left of the date's.
test "moves that were made earlier that date are the same as a lower limit" (seed: u32) {
  sample = each_day(seed)
  for count in 0..5 {
    later = Day { ..sample, moves_made: MovesMade { on: days_ago(0), count } }
    lowered = Day { ..sample, max_moves: max(sample.max_moves - count, 0) }
    expect make_plan(later).outcomes == make_plan(lowered).outcomes
  }

  next = Day { ..sample, moves_made: MovesMade { on: days_ago(1), count: 20 } }
  expect make_plan(next) == make_plan(sample)
}

test "an empty compartment that's out of order might as well not be listed" (seed: u32) {
  for sample in full_days(seed) {
    listed = sample.compartments.filter(each => {
      not each.is_out_of_order or not held_in(each, sample.parcels).is_empty()
    })

    if listed == sample.compartments { continue }
    expect make_plan(sample) == make_plan(Day { ..sample, compartments: listed })
  }
}

fn at_desk_if_broken(sample: Day, parcel: Parcel) -> Parcel {
  if is_in_broken(sample, parcel) { Parcel { ..parcel, location: none } } else { parcel }
}

test "with moves enough, a broken compartment's parcels are placed as arrivals are" (seed: u32) {
  for limited in full_days(seed) + unsettled_days(seed) {
    if not limited.parcels.any(parcel => is_in_broken(limited, parcel)) { continue }
    sample = Day { ..limited, max_moves: limited.parcels.size }
    twin = Day { ..sample, parcels: sample.parcels.map(each => at_desk_if_broken(sample, each)) }
    expect planned(sample).after.map(each => at_desk_if_broken(sample, each)) == planned(twin).after
  }
}

// How many households need a low door, and can use this one.
fn scarcity(sample: Day, compartment: Compartment) -> Int {
  sample.households.count(each => each.reach is some(reach) and compartment.door_height <= reach)
}

test "a household isn't sent to two lockers while one that takes it all stands idle" (seed: u32) {
  for plan in (full_days(seed) + unsettled_days(seed)).map(planned) {
    // As NOTES.md says, a stack may be split by a locker that comes free after its turn. So this
    // counts those that start empty, and no household whose stale box may be leaving one.
    lockers = plan.day.compartments.filter(
      each => each.kind is :locker and held_in(each, plan.day.parcels).is_empty()
    )
    idle = lockers.filter(each => held_in(each, plan.after).is_empty())
    given = lockers.filter(each => not idle.has(each))
    for index, first in given {
      for second in given[..index] {
        stack = held_in(first, plan.after) + held_in(second, plan.after)
        if plan.after.any(each => each.household == stack[0].household and is_overdue(each)) {
          continue
        }

        for spare in idle.filter(each => is_suitable(each, stack[0])) {
          if scarcity(plan.day, spare)
              > min(scarcity(plan.day, first), scarcity(plan.day, second)) {
            continue
          }

          expect not can_hold(spare, stack)
        }
      }
    }
  }
}
