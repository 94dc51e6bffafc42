// Generates small, crowded days for the judges.
import random
import ../day { Compartment, Day, Dimensions, Kind, Parcel }
import ../samples { day_of, days_ago }
import ./terms { can_hold, held_in }

fn pick(edit rng: random.Rng, options: [Int]) -> Int { options[rng.below(options.size)] }

fn random_size(edit rng: random.Rng, lengths: [Int]) -> Dimensions {
  Dimensions {
    width: pick(edit rng, lengths),
    depth: pick(edit rng, lengths),
    height: pick(edit rng, lengths),
  }
}

// A stored parcel is anywhere that it fits, even if that's warm or out of reach.
pub fn random_day(seed: u32) -> Day {
  var rng = random.new(seed), compartments = List<Compartment>()
  kinds: [Kind; 5] = [:locker, :locker, :locker, :shelf, :fridge]
  for number in 0..rng.below(9) {
    size = random_size(edit rng, [2, 3, 4, 6])
    door_height = pick(edit rng, [90, 120, 150])
    compartments.push(Compartment { id: "C{number}", kind: kinds[rng.below(5)], size, door_height })
  }

  var sample = day_of(compartments, [], pick(edit rng, [0, 1, 2, 3, 20]))
  for number in 0..rng.below(20) {
    var parcel = Parcel {
      id: "P{number}",
      household: sample.households[rng.below(6)].id,
      size: random_size(edit rng, [1, 2, 2, 3, 4]),
      arrived: days_ago(pick(edit rng, [0, 0, 0, 1, 6, 7, 30])),
      value: day.Amount.units(rng.below(3)),
      is_chilled: rng.below(6) == 0,
      is_upright: rng.below(4) == 0,
    }

    if compartments.get(rng.below(14)) is some(compartment) {
      if can_hold(compartment, held_in(compartment, sample.parcels) + [parcel]) {
        parcel.location = compartment.id
      }
    } else if rng.below(20) == 0 {
      parcel.location = "back room"
    }

    sample.parcels.push(parcel)
  }

  sample
}

// A room that's nearly full before the day's few arrivals, so that most plans turn on the moves.
fn full_day(edit rng: random.Rng) -> Day {
  var compartments = List<Compartment>()
  kinds: [Kind; 6] = [:locker, :locker, :locker, :shelf, :shelf, :fridge]
  for number in 0..2 + rng.below(5) {
    size = random_size(edit rng, [3, 3, 4, 6])
    door_height = pick(edit rng, [90, 120, 150])
    compartments.push(Compartment { id: "C{number}", kind: kinds[rng.below(6)], size, door_height })
  }

  var sample = day_of(copy compartments, [], pick(edit rng, [1, 1, 2, 2, 3, 4, 20]))
  stored_count = rng.below(16)
  for number in 0..stored_count + rng.below(6) {
    var parcel = Parcel {
      id: "P{number}",
      household: sample.households[pick(edit rng, [0, 0, 1, 1, 2, 4, 5])].id,
      size: random_size(edit rng, [1, 2, 3, 3, 4]),
      arrived: days_ago(if number < stored_count { pick(edit rng, [1, 2, 6, 7, 30]) } else { 0 }),
      value: day.Amount.units(rng.below(20)),
      is_chilled: rng.below(7) == 0,
      is_upright: rng.below(4) == 0,
    }

    if number < stored_count {
      compartment = compartments[rng.below(compartments.size)]
      if not can_hold(compartment, held_in(compartment, sample.parcels) + [parcel]) { continue }
      parcel.location = compartment.id
    }

    sample.parcels.push(parcel)
  }

  sample
}

// The same day, with about a third of its compartments out of order.
fn with_breakdowns(edit rng: random.Rng, take sample: Day) -> Day {
  for edit compartment in sample.compartments { compartment.is_out_of_order = rng.below(3) == 0 }
  sample
}

pub fn full_days(seed: u32) -> List<Day> {
  var rng = random.new(seed), days = List<Day>()
  for _ in 0..100 { days.push(full_day(edit rng)) }
  for index in 0..50 { days.push(with_breakdowns(edit rng, days[index])) }
  days
}

// Full rooms, each with a chain of moves added that can empty a fridge after its claimant's turn.
// One of X's parcels takes W's low locker, and another then leaves the fridge to join it.
pub fn chained_days(seed: u32) -> List<Day> {
  var rng = random.new(seed), days = List<Day>()
  for _ in 0..30 {
    var sample = full_day(edit rng)
    sample.max_moves = 3 + rng.below(4)
    sample.compartments.extend([
      samples.compartment("low", :locker, "30x30x20", door: 90),
      samples.compartment("cold", :fridge, "20x30x30"),
      samples.compartment("wide", :shelf, "60x30x30", door: 120),
    ])
    sample.parcels.extend([
      samples.parcel("milk", "A", "30x30x20", at: "wide", chilled: true),
      samples.parcel("first", "X", "30x30x10", at: "wide", value: rng.below(4)),
      samples.parcel("owner", "W", "30x30x20", at: "low", value: rng.below(3)),
      samples.parcel("second", "X", "30x30x10", at: "cold", value: rng.below(2)),
    ])
    days.push(sample)
  }

  days
}

// A small room in which many parcels have to move. There are few households, and every box fills
// its compartment's cross section, so that stacks form and one parcel often fits where another did.
fn unsettled_day(edit rng: random.Rng) -> Day {
  var compartments = List<Compartment>()
  kinds: [Kind; 7] = [:locker, :locker, :locker, :locker, :shelf, :shelf, :fridge]
  for number in 0..3 + rng.below(5) {
    (kind, length) = (kinds[rng.below(7)], pick(edit rng, [2, 2, 4, 4, 6]))
    inside = if kind is :locker { "9x9x{length}" } else { "{length}x9x9" }
    compartments.push(samples.compartment("C{number}", kind, inside, pick(edit rng, [90, 90, 150])))
  }

  var sample = day_of(copy compartments, [], pick(edit rng, [1, 2, 3, 20, 20]))
  stored_count = 2 + rng.below(7)
  for number in 0..stored_count + rng.below(4) {
    var parcel = samples.parcel(
      "P{number}",
      sample.households[pick(edit rng, [0, 1, 4, 5])].id,
      "9x9x{pick(edit rng, [1, 2, 2, 2, 4])}",
      value: rng.below(20),
      age: pick(edit rng, [1, 1, 1, 1, 1, 1, 1, 7]),
      chilled: rng.below(if number < stored_count { 8 } else { 3 }) == 0,
    )

    if number < stored_count {
      compartment = compartments[rng.below(compartments.size)]
      held = held_in(compartment, sample.parcels)
      if compartment.kind is :locker and held.first() is some(first) {
        parcel.household = first.household
      }

      if not can_hold(compartment, held + [parcel]) { continue }
      parcel.location = compartment.id
    }

    sample.parcels.push(parcel)
  }

  sample
}

pub fn unsettled_days(seed: u32) -> List<Day> {
  var rng = random.new(seed), days = List<Day>()
  for _ in 0..100 { days.push(unsettled_day(edit rng)) }
  for index in 0..50 { days.push(with_breakdowns(edit rng, days[index])) }
  days
}

// A random day and a full one, and then each of those with breakdowns.
pub fn mixed_days(seed: u32) -> List<Day> {
  var rng = random.new(seed)
  var days: List<Day> = [random_day(seed), full_day(edit rng)]
  for index in 0..2 { days.push(with_breakdowns(edit rng, days[index])) }
  days
}

// A test that calls this runs four times, once for each of the `mixed_days`.
pub fn each_day(seed: u32) -> Day { each(mixed_days(seed)) }
