// Judges the basic rules of every plan, and which changes to a day make no difference to it.
import ../day { Day, MovesMade }
import ../notices { pickup_notices }
import ../plan { make_plan }
import ../report
import ../samples { days_ago }
import ./days { each_day, full_days }
import ./terms {
  can_hold, compartment_of, held_in, is_overdue, is_suitable, is_warm, planned, reach_of,
  stances_fit, turnings,
}

test "every compartment can hold what it's given, turned as the plan says" (seed: u32) {
  sample = each_day(seed)
  outcomes = make_plan(sample).outcomes
  expect outcomes.map(outcome => outcome.parcel) == sample.parcels
  expect outcomes.all(outcome => turnings(outcome.parcel).has(outcome.stance))
  for compartment in sample.compartments {
    held = outcomes.filter(outcome => outcome.location == compartment.id)
    expect can_hold(compartment, held.map(outcome => outcome.parcel))
    expect stances_fit(compartment, held.map(outcome => outcome.stance))
  }
}

test "parcels go only where they should, and the moves are within the limit" (seed: u32) {
  plan = planned(each_day(seed))
  for parcel in plan.after {
    if parcel.location == plan.before(parcel).location { continue }
    if compartment_of(plan.day, parcel) is some(compartment) {
      expect is_suitable(compartment, parcel) and not is_overdue(parcel)
    } else {
      expect parcel.location == "back room" and is_overdue(parcel)
    }
  }

  expect plan.moves_left() >= 0
  for parcel in plan.after.filter(each => is_overdue(each) and each.location != "back room") {
    expect plan.moves_left() == 0 and not plan.is_arrival(parcel)
  }
}

test "each parcel is listed once, and its household hears what it needs to" (seed: u32) {
  sample = each_day(seed)
  plan = make_plan(sample)
  lines = report.placement_list(plan).lines().map(line => "{line}")
  notices = pickup_notices(plan)
  for index, parcel in planned(sample).after {
    [line] = lines.filter(each => each.starts_with("  {parcel.id} ")) else panic("not listed once")
    is_urgent = is_warm(sample, parcel)
    expect line.contains(" {parcel.location else "desk"}  ")
    expect line.contains("COLLECT NOW") == is_urgent

    told = notices.filter(notice => notice.parcels.any(each => each.parcel.id == parcel.id))
    expect told.all(notice => notice.household == parcel.household)
    is_unchanged = parcel.location is not none and parcel.location == sample.parcels[index].location
    if is_urgent or not is_unchanged { expect told.size == 1 }
    if is_urgent { expect "{told[0]}".contains("COLLECT NOW") }
  }
}

test "a plan that's been carried out can be the next day's contents" (seed: u32) {
  sample = each_day(seed)
  next = Day { ..sample, date: days_ago(-1), parcels: planned(sample).after }
  expect make_plan(next).outcomes.size == sample.parcels.size
}

test "a parcel isn't moved from a good place that it could have kept" (seed: u32) {
  plan = planned(each_day(seed))
  for index, parcel in plan.day.parcels {
    origin = compartment_of(plan.day, parcel) else continue
    if plan.after[index].location == parcel.location or is_overdue(parcel) { continue }
    if is_warm(plan.day, parcel) or origin.door_height > reach_of(parcel) { continue }
    if origin.is_out_of_order { continue }
    expect not can_hold(origin, held_in(origin, plan.after) + [parcel])
  }
}

// So all that's judged of a plan's moves also holds of what's left of the date's.
test "moves that were made earlier that date are the same as a lower limit" (seed: u32) {
  sample = each_day(seed)
  for count in 0..5 {
    later = Day { ..sample, moves_made: MovesMade { on: days_ago(0), count } }
    lowered = Day { ..sample, max_moves: max(sample.max_moves - count, 0) }
    expect make_plan(later).outcomes == make_plan(lowered).outcomes
  }

  next = Day { ..sample, moves_made: MovesMade { on: days_ago(1), count: 20 } }
  expect make_plan(next) == make_plan(sample)
}

test "an empty compartment that's out of order might as well not be listed" (seed: u32) {
  for sample in full_days(seed) {
    listed = sample.compartments.filter(each => {
      not each.is_out_of_order or not held_in(each, sample.parcels).is_empty()
    })

    if listed == sample.compartments { continue }
    expect make_plan(sample) == make_plan(Day { ..sample, compartments: listed })
  }
}
