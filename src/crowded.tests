// Plans many small, crowded days, and judges each plan by rules that are written from the spec. The
// judging goes by names and by brute force, and uses none of the library's logic.
import random
import ./day { Compartment, Day, Dimensions, Kind, Parcel }
import ./notices { pickup_notices }
import ./plan { make_plan }
import ./report
import ./samples { day_of, days_ago }

fn pick(edit rng: random.Rng, options: [Int]) -> Int { options[rng.below(options.size)] }

fn random_size(edit rng: random.Rng, lengths: [Int]) -> Dimensions {
  Dimensions {
    width: pick(edit rng, lengths),
    depth: pick(edit rng, lengths),
    height: pick(edit rng, lengths),
  }
}

// A stored parcel is anywhere that it fits, even if that's warm or out of reach.
fn random_day(seed: u32) -> Day {
  var rng = random.new(seed), compartments = List<Compartment>()
  kinds: [Kind; 5] = [:locker, :locker, :locker, :shelf, :fridge]
  for number in 0..rng.below(9) {
    size = random_size(edit rng, [2, 3, 4, 6])
    door_height = pick(edit rng, [90, 120, 150])
    compartments.push(Compartment { id: "C{number}", kind: kinds[rng.below(5)], size, door_height })
  }

  var sample = day_of(compartments, [], pick(edit rng, [0, 1, 2, 3, 20]))
  for number in 0..rng.below(20) {
    var parcel = Parcel {
      id: "P{number}",
      household: sample.households[rng.below(6)].id,
      size: random_size(edit rng, [1, 2, 2, 3, 4]),
      arrived: days_ago(pick(edit rng, [0, 0, 0, 1, 6, 7, 30])),
      value: day.Amount.units(rng.below(3)),
      is_chilled: rng.below(6) == 0,
      is_upright: rng.below(4) == 0,
    }

    if compartments.get(rng.below(14)) is some(compartment) {
      if can_hold(compartment, held_in(compartment, sample.parcels) + [parcel]) {
        parcel.location = compartment.id
      }
    } else if rng.below(20) == 0 {
      parcel.location = "back room"
    }

    sample.parcels.push(parcel)
  }

  sample
}

fn turnings(parcel: Parcel) -> List<Dimensions> {
  sides = [parcel.size.width, parcel.size.depth, parcel.size.height]
  var found = List<Dimensions>()
  for (across, back, up) in [(0, 1, 2), (1, 0, 2), (0, 2, 1), (2, 0, 1), (1, 2, 0), (2, 1, 0)] {
    if up == 2 or not parcel.is_upright {
      found.push(Dimensions { width: sides[across], depth: sides[back], height: sides[up] })
    }
  }

  found
}

fn stances_fit(compartment: Compartment, stances: [Dimensions]) -> Bool {
  inside = compartment.size
  if stances.any(each => each.depth > inside.depth) { return false }
  if compartment.kind is :locker {
    stances.all(each => each.width <= inside.width)
      and stances.sum(each => each.height) <= inside.height
  } else {
    stances.all(each => each.height <= inside.height)
      and stances.sum(each => each.width) <= inside.width
  }
}

fn can_hold(compartment: Compartment, parcels: [Parcel]) -> Bool {
  is_locker = compartment.kind is :locker
  if is_locker and parcels.any(each => each.household != parcels[0].household) { return false }

  var stances = List<Dimensions>()
  for parcel in parcels {
    options = turnings(parcel).filter(stance => stances_fit(compartment, [stance]))
    best = options.min_by(stance => if is_locker { stance.height } else { stance.width })
    stances.push(best else return false)
  }

  stances_fit(compartment, stances)
}

fn held_in(compartment: Compartment, parcels: [Parcel]) -> List<Parcel> {
  parcels.filter(parcel => parcel.location == compartment.id)
}

fn reach_of(parcel: Parcel) -> Int {
  match parcel.household[..] {
    "W" => 120
    "X" => 90
    else => 999
  }
}

fn is_suitable(compartment: Compartment, parcel: Parcel) -> Bool {
  compartment.door_height <= reach_of(parcel) and (compartment.kind is :fridge) == parcel.is_chilled
}

fn is_overdue(parcel: Parcel) -> Bool { not parcel.is_chilled and parcel.arrived <= days_ago(7) }

fn merit(parcel: Parcel) -> (Bool, Bool, Int, Int) {
  (parcel.is_chilled, reach_of(parcel) < 999, parcel.value.units, -parcel.arrived.day_number())
}

// The day's parcels, with the locations that the plan gives them.
fn carried_out(sample: Day) -> List<Parcel> {
  make_plan(sample).outcomes.map(outcome => Parcel { ..outcome.parcel, location: outcome.location })
}

fn compartment_of(sample: Day, parcel: Parcel) -> Compartment? {
  try sample.compartments.first_where(compartment => parcel.location == compartment.id)
}

test "every compartment can hold what it's given, turned as the plan says" (seed: u32) {
  sample = random_day(seed)
  outcomes = make_plan(sample).outcomes
  expect outcomes.map(outcome => outcome.parcel) == sample.parcels
  expect outcomes.all(outcome => turnings(outcome.parcel).has(outcome.stance))
  for compartment in sample.compartments {
    held = outcomes.filter(outcome => outcome.location == compartment.id)
    expect can_hold(compartment, held.map(outcome => outcome.parcel))
    expect stances_fit(compartment, held.map(outcome => outcome.stance))
  }
}

test "parcels go only where they should, and the moves are within the limit" (seed: u32) {
  sample = random_day(seed)
  after = carried_out(sample)
  var moves = 0
  for index, parcel in after {
    before = sample.parcels[index].location
    if parcel.location == before { continue }
    if before is not none { moves += 1 }
    if compartment_of(sample, parcel) is some(compartment) {
      expect is_suitable(compartment, parcel) and not is_overdue(parcel)
    } else {
      expect parcel.location == "back room" and is_overdue(parcel)
    }
  }

  expect moves <= sample.max_moves
  expect moves == sample.max_moves
    or after.all(parcel => not is_overdue(parcel) or parcel.location == "back room")
}

test "no arrival is denied a place, or a locker, that's free or went to a lesser one" (seed: u32) {
  sample = random_day(seed)
  after = carried_out(sample)
  arrivals = sample.parcels.filter(parcel => parcel.location is none).map(parcel => parcel.id)
  for parcel in after.filter(each => arrivals.has(each.id)) {
    is_on_shelf = compartment_of(sample, parcel)?.kind == :shelf
    for compartment in sample.compartments.filter(each => is_suitable(each, parcel)) {
      if parcel.location is none or (is_on_shelf and compartment.kind is :locker) {
        entitled = held_in(compartment, after)
          .filter(other => not arrivals.has(other.id) or merit(other) >= merit(parcel))
        expect not can_hold(compartment, entitled + [parcel])
      }
    }
  }
}

test "each parcel is listed once, and its household hears what it needs to" (seed: u32) {
  sample = random_day(seed)
  plan = make_plan(sample)
  lines = report.placement_list(plan).lines().map(line => "{line}")
  notices = pickup_notices(plan)
  for index, parcel in carried_out(sample) {
    [line] = lines.filter(each => each.starts_with("  {parcel.id} ")) else panic("not listed once")
    is_warm = parcel.is_chilled and compartment_of(sample, parcel)?.kind != :fridge
    expect line.contains(" {parcel.location else "desk"}  ")
    expect line.contains("COLLECT NOW") == is_warm

    told = notices.filter(notice => notice.parcels.any(each => each.parcel.id == parcel.id))
    expect told.all(notice => notice.household == parcel.household)
    is_unchanged = parcel.location is not none and parcel.location == sample.parcels[index].location
    if is_warm or not is_unchanged { expect told.size == 1 }
    if is_warm { expect "{told[0]}".contains("COLLECT NOW") }
  }
}

test "a plan that's been carried out can be the next day's contents" (seed: u32) {
  sample = random_day(seed)
  next = Day { ..sample, date: days_ago(-1), parcels: carried_out(sample) }
  expect make_plan(next).outcomes.size == sample.parcels.size
}

test "a parcel isn't moved from a good place that it could have kept" (seed: u32) {
  sample = random_day(seed)
  after = carried_out(sample)
  for index, parcel in sample.parcels {
    origin = compartment_of(sample, parcel) else continue
    if after[index].location == parcel.location or is_overdue(parcel) { continue }
    is_warm = parcel.is_chilled and origin.kind is not :fridge
    if is_warm or origin.door_height > reach_of(parcel) { continue }
    expect not can_hold(origin, held_in(origin, after) + [parcel])
  }
}

test "a household's arrivals don't take a locker if they fit in its other one" (seed: u32) {
  sample = random_day(seed)
  after = carried_out(sample)
  arrivals = sample.parcels.filter(parcel => parcel.location is none).map(parcel => parcel.id)
  lockers =
    sample.compartments.filter(each => each.kind is :locker and held_in(each, after).size > 0)
  for locker in lockers {
    stack = held_in(locker, after)
    if not stack.all(parcel => arrivals.has(parcel.id)) { continue }
    for other in lockers.filter(each => each != locker and is_suitable(each, stack[0])) {
      expect not can_hold(other, held_in(other, after) + stack)
    }
  }
}
