// That `make_plan` never panics isn't proved, so these give it the largest numbers that a day can
// have, and the emptiest days.
import time
import ../day { Day, Dimensions }
import ../inventory
import ../plan { make_plan }
import ../report
import ../samples { compartment, day_of, parcel }
import ./days { full_days, random_day }

fn locations(sample: Day) -> List<Text> {
  plan = make_plan(sample)
  expect (report.placement_list(plan) + report.notice_list(plan)).starts_with("Plan for ")
  plan.outcomes.map(outcome => "{outcome.location else "desk"}")
}

// A generated length is at most 6, so it still fits in an Int, but the sum of two may not.
fn enlarged(size: Dimensions) -> Dimensions {
  Dimensions { width: size.width << 60, depth: size.depth << 60, height: size.height << 60 }
}

test "a day gets the same plan if all its lengths and values are huge" (seed: u32) {
  for sample in full_days(seed)[..10] + [random_day(seed)] {
    var huge = copy sample
    for edit each in huge.compartments { each.size = enlarged(each.size) }
    for edit each in huge.parcels {
      each.size = enlarged(each.size)
      each.value = day.Amount.units(Int.max_value() - 20 + each.value.units)
    }

    expect locations(huge) == locations(sample)
  }
}

test "the largest limits are as good as none" (seed: u32) {
  sample = Day { ..random_day(seed), max_moves: 99, back_room_after_days: 99 }
  unlimited = Day { ..sample, max_moves: Int.max_value(), back_room_after_days: Int.max_value() }
  expect locations(unlimited) == locations(sample)
}

test "any two dates get a plan, or a refusal if the parcel hasn't arrived" (
  date: time.Date,
  arrived: time.Date,
) {
  var sample = day_of([compartment("L", :locker, "9x9x9")], [parcel("P", "A", "9x9x9", at: "L")])
  sample.date = date
  sample.parcels[0].arrived = arrived
  wait = date.day_number() - arrived.day_number()
  if wait < 0 {
    expect make_plan(sample) fails inventory.Problem.arrives_later("P")
  } else {
    expect locations(sample) == [if wait >= 7 { "back room" } else { "L" }]
  }
}

test "a day with nothing in it gets a plan" {
  expect locations(Day { ..day_of([], []), households: [] }).is_empty()
  expect locations(day_of([], [parcel("P", "A", "1x1x1")])) == ["desk"]
}
