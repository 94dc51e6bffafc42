// What makes a day sound. `make_plan` is proved to accept these days, and to refuse all others.
import ./day { Compartment, Day, Dimensions, Length, Name, Parcel }
import ./fitting { is_within }

pub spec fn is_sound(day: Day) -> Bool {
  has_sound_names_and_dates(day) and has_possible_contents(day)
}

pub spec fn has_sound_names_and_dates(day: Day) -> Bool {
  are_distinct(day.parcels.map(parcel => parcel.id))
    and are_distinct(day.households.map(household => household.id))
    and are_distinct(day.compartments.map(compartment => compartment.id))
    and (every compartment in day.compartments { compartment.id != "back room" })
    and (if day.moves_made is some(made) { made.on <= day.date } else { true })
    and every parcel in day.parcels { is_sound_record(parcel, day) }
}

pub spec fn are_distinct(ids: [Name]) -> Bool {
  every i in 0..ids.size {
    every j in 0..ids.size { i == j or ids[i] != ids[j] }
  }
}

pub spec fn is_sound_record(parcel: Parcel, day: Day) -> Bool {
  parcel.arrived <= day.date
    and (if parcel.told is some(told) { told <= day.date } else { true })
    and (any household in day.households { household.id == parcel.household })
    and if parcel.location is some(name) {
      name == "back room" or any compartment in day.compartments { name == compartment.id }
    } else {
      true
    }
}

pub spec fn has_possible_contents(day: Day) -> Bool {
  every compartment in day.compartments { could_hold(compartment, day.parcels) }
}

// Whether the compartment could hold those of these parcels that are recorded in it.
pub spec fn could_hold(compartment: Compartment, parcels: [Parcel]) -> Bool {
  is_private = compartment.kind is not :locker or every first in parcels {
    every second in parcels {
      if is_recorded_in(first, compartment) and is_recorded_in(second, compartment) {
        first.household == second.household
      }
    }
  }

  is_private and recorded_extent(compartment, parcels) <= extent(compartment.size, compartment)
}

pub spec fn is_recorded_in(parcel: Parcel, compartment: Compartment) -> Bool {
  parcel.location is some(name) and name == compartment.id
}

pub spec fn recorded_extent(compartment: Compartment, parcels: [Parcel]) -> Int {
  parcels.sum(parcel => if is_recorded_in(parcel, compartment) {
    least_extent(parcel, compartment)
  } else {
    0
  })
}

// A locker fills upward, and a shelf or a fridge across.
pub spec fn extent(size: Dimensions, compartment: Compartment) -> Int {
  if compartment.kind is :locker { size.height } else { size.width }
}

// The least of the compartment's stack or row that the parcel takes up, however it may be turned.
// If it can't go in at all, this is more than there is.
pub spec fn least_extent(parcel: Parcel, compartment: Compartment) -> Int {
  opaque

  claim result >= 1

  Dimensions { width, depth, height } = parcel.size
  upright = spun_extent(width, depth, height, compartment)
  on_back = spun_extent(width, height, depth, compartment)
  on_side = spun_extent(depth, height, width, compartment)
  if parcel.is_upright { upright } else { min(upright, min(on_back, on_side)) }
}

spec fn spun_extent(a: Length, b: Length, height: Length, compartment: Compartment) -> Int {
  min(
    extent_if_within(Dimensions { width: a, depth: b, height }, compartment),
    extent_if_within(Dimensions { width: b, depth: a, height }, compartment),
  )
}

spec fn extent_if_within(stance: Dimensions, compartment: Compartment) -> Int {
  if is_within(stance, compartment.size) {
    extent(stance, compartment)
  } else {
    extent(compartment.size, compartment) + 1
  }
}
