// The terms in which `make_plan` states its rules. They speak of names and sizes as the concierge
// sees them, and use none of the planner's bookkeeping.
import ./day { Compartment, Day, Dimensions, Parcel }
import ./plan { Outcome }

pub spec fn is_in(outcome: Outcome, compartment: Compartment) -> Bool {
  outcome.location is some(name) and name == compartment.id
}

pub spec fn is_in_back_room(outcome: Outcome) -> Bool {
  outcome.location is some(name) and name == "back room"
}

// Whether the plan gives the parcel another location than it had.
pub spec fn is_sent(outcome: Outcome) -> Bool { outcome.location != outcome.parcel.location }

// A locker fills upward, and a shelf or a fridge across.
pub spec fn extent(size: Dimensions, compartment: Compartment) -> Int {
  if compartment.kind is :locker { size.height } else { size.width }
}

pub spec fn room_left(outcomes: [Outcome], compartment: Compartment) -> Int {
  extent(compartment.size, compartment) - outcomes.sum(each => if is_in(each, compartment) {
    extent(each.stance, compartment)
  } else {
    0
  })
}

// Whether the compartment isn't a locker that holds anything for a household but this parcel's.
pub spec fn is_open_to(parcel: Parcel, compartment: Compartment, outcomes: [Outcome]) -> Bool {
  compartment.kind is not :locker or every other in outcomes {
    if is_in(other, compartment) { other.parcel.household == parcel.household }
  }
}

pub spec fn is_in_reach(parcel: Parcel, compartment: Compartment, day: Day) -> Bool {
  every household in day.households {
    if household.id == parcel.household and household.reach is some(reach) {
      compartment.door_height <= reach
    }
  }
}

pub spec fn is_long_uncollected(parcel: Parcel, day: Day) -> Bool {
  day.date.day_number() - parcel.arrived.day_number() >= day.back_room_after_days
}
