// The terms that plans are judged in. They go by names and by brute force, and use none of the
// library's logic.
import ../day { Compartment, Day, Dimensions, Parcel }
import ../plan { make_plan }
import ../samples { days_ago }

pub fn turnings(parcel: Parcel) -> List<Dimensions> {
  sides = [parcel.size.width, parcel.size.depth, parcel.size.height]
  var found = List<Dimensions>()
  for (across, back, up) in [(0, 1, 2), (1, 0, 2), (0, 2, 1), (2, 0, 1), (1, 2, 0), (2, 1, 0)] {
    if up == 2 or not parcel.is_upright {
      found.push(Dimensions { width: sides[across], depth: sides[back], height: sides[up] })
    }
  }

  found
}

pub fn stances_fit(compartment: Compartment, stances: [Dimensions]) -> Bool {
  inside = compartment.size
  if stances.any(each => each.depth > inside.depth) { return false }
  if compartment.kind is :locker {
    stances.all(each => each.width <= inside.width)
      and stances.sum(each => each.height) <= inside.height
  } else {
    stances.all(each => each.height <= inside.height)
      and stances.sum(each => each.width) <= inside.width
  }
}

pub fn can_hold(compartment: Compartment, parcels: [Parcel]) -> Bool {
  is_locker = compartment.kind is :locker
  if is_locker and parcels.any(each => each.household != parcels[0].household) { return false }

  var stances = List<Dimensions>()
  for parcel in parcels {
    options = turnings(parcel).filter(stance => stances_fit(compartment, [stance]))
    best = options.min_by(stance => if is_locker { stance.height } else { stance.width })
    stances.push(best else return false)
  }

  stances_fit(compartment, stances)
}

pub fn held_in(compartment: Compartment, parcels: [Parcel]) -> List<Parcel> {
  parcels.filter(parcel => parcel.location == compartment.id)
}

pub fn reach_of(parcel: Parcel) -> Int {
  match parcel.household[..] {
    "W" => 120
    "X" => 90
    else => 999
  }
}

pub fn is_suitable(compartment: Compartment, parcel: Parcel) -> Bool {
  not compartment.is_out_of_order
    and compartment.door_height <= reach_of(parcel)
    and (compartment.kind is :fridge) == parcel.is_chilled
}

pub fn is_overdue(parcel: Parcel) -> Bool {
  not parcel.is_chilled and parcel.arrived <= days_ago(7)
}

pub fn merit(parcel: Parcel) -> (Bool, Bool, Int, Int) {
  (parcel.is_chilled, reach_of(parcel) < 999, parcel.value.units, -parcel.arrived.day_number())
}

pub fn compartment_of(sample: Day, parcel: Parcel) -> Compartment? {
  try sample.compartments.first_where(compartment => parcel.location == compartment.id)
}

pub fn is_in_broken(sample: Day, parcel: Parcel) -> Bool {
  compartment_of(sample, parcel) is some(compartment) and compartment.is_out_of_order
}

pub fn is_warm(sample: Day, parcel: Parcel) -> Bool {
  parcel.is_chilled
    and (compartment_of(sample, parcel)?.kind != :fridge or is_in_broken(sample, parcel))
}

pub fn is_too_high(sample: Day, parcel: Parcel) -> Bool {
  compartment_of(sample, parcel) is some(compartment) and compartment.door_height > reach_of(parcel)
}

// A day, and its parcels as the plan leaves them.
pub data Planned { day: Day, after: List<Parcel> }

pub fn planned(sample: Day) -> Planned {
  outcomes = make_plan(sample).outcomes
  Planned {
    day: sample,
    after: outcomes.map(each => Parcel { ..each.parcel, location: each.location }),
  }
}

// The parcel's record from before the plan.
pub fn Planned.before(self, parcel: Parcel) -> Parcel {
  @day.parcels.first_where(each => each.id == parcel.id) else panic("it's one of the day's")
}

pub fn Planned.is_arrival(self, parcel: Parcel) -> Bool {
  @day.parcels.any(each => each.id == parcel.id and each.location is none)
}

pub fn Planned.move_cost(self, parcel: Parcel) -> Int {
  if parcel.location is not none and @day.parcels.has(parcel) { 1 } else { 0 }
}

pub fn Planned.moves_left(self) -> Int {
  @day.max_moves - @after.count(parcel => not @is_arrival(parcel) and not @day.parcels.has(parcel))
}

pub fn Planned.is_in_need(self, parcel: Parcel) -> Bool {
  not is_overdue(parcel)
    and (parcel.location is none
      or is_warm(@day, parcel)
      or is_too_high(@day, parcel)
      or is_in_broken(@day, parcel))
}

// Of two parcels with the same merit, the one that's listed first stands higher.
fn Planned.standing(self, parcel: Parcel) -> ((Bool, Bool, Int, Int), Int) {
  index = @day.parcels.find_where(each => each.id == parcel.id) else panic("it's one of the day's")
  (merit(parcel), -index)
}

// Whether a parcel has gone from a locker that suited it to a shelf, and no better one has come in.
pub fn Planned.has_ousted(self) -> Bool {
  for index, before in @day.parcels {
    locker = compartment_of(@day, before) else continue
    if locker.kind is not :locker or not is_suitable(locker, before) { continue }
    if compartment_of(@day, @after[index])?.kind != :shelf { continue }
    newcomers = held_in(locker, @after).filter(each => not @day.parcels.has(each))
    if not newcomers.any(each => @standing(each) > @standing(before)) { return true }
  }

  false
}

// Whether `going` could go to `to`, and `coming` to `from`, for the sake of `parcel` and within
// every rule. The stale boxes among them would go to the back room.
pub fn Planned.could_trade(
  self,
  parcel: Parcel,
  going: [Parcel],
  from: Compartment,
  coming: [Parcel],
  to: Compartment,
) -> Bool {
  if (going + coming).sum(each => @move_cost(each)) > @moves_left() { return false }

  var after = copy @after
  for edit each in after {
    if not going.has(each) and not coming.has(each) { continue }
    (source, target) = if going.has(each) { (from, to) } else { (to, from) }
    if is_overdue(each) {
      each.location = "back room"
      continue
    }

    is_demoted = source.kind is :locker and target.kind is :shelf and each != parcel
    if not is_suitable(target, each) or (is_demoted and merit(each) >= merit(parcel)) {
      return false
    }

    each.location = target.id
  }

  [from, to].all(each => can_hold(each, held_in(each, after)))
    and not Planned { day: @day, after }.has_ousted()
}
