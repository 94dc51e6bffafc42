// The rules that `make_plan` is proved to keep. They speak of names and sizes as the concierge sees
// them, and use none of the planner's bookkeeping.
import ./day { Compartment, Day, Dimensions, Name, Parcel }
import ./fitting { is_stance_of, is_within }
import ./plan { Outcome }
import ./soundness { extent, is_recorded_in, least_extent }

// Each parcel has one outcome, whose location is real or none. One that had a location has one.
pub spec fn no_parcel_is_lost(day: Day, outcomes: [Outcome]) -> Bool {
  outcomes.size == day.parcels.size and every index, each in outcomes {
    each.parcel == day.parcels[index]
      and if each.location is none {
        each.parcel.location is none
      } else {
        is_in_back_room(each) or any compartment in day.compartments { is_in(each, compartment) }
      }
  }
}

pub spec fn no_locker_is_shared(day: Day, outcomes: [Outcome]) -> Bool {
  every compartment in day.compartments {
    every each in outcomes {
      if is_in(each, compartment) { is_open_to(each.parcel, compartment, outcomes) }
    }
  }
}

pub spec fn everything_fits(day: Day, outcomes: [Outcome]) -> Bool {
  every compartment in day.compartments {
    room_left(outcomes, compartment) >= 0 and every each in outcomes {
      if is_in(each, compartment) {
        is_stance_of(each.stance, each.parcel) and is_within(each.stance, compartment.size)
      }
    }
  }
}

// A parcel that's turned badly could keep another out, and `no_room_is_overlooked` wouldn't object.
pub spec fn no_room_is_wasted(day: Day, outcomes: [Outcome]) -> Bool {
  every compartment in day.compartments {
    every each in outcomes {
      if is_in(each, compartment) {
        extent(each.stance, compartment) == least_extent(each.parcel, compartment)
      }
    }
  }
}

pub spec fn chilled_is_cold_or_flagged(day: Day, outcomes: [Outcome]) -> Bool {
  every each in outcomes {
    if each.parcel.is_chilled and not each.must_collect_now {
      any compartment in day.compartments { is_cold(compartment) and is_in(each, compartment) }
    }
  }
}

// A false alarm would teach residents to ignore the real ones.
pub spec fn only_warm_goods_are_urgent(day: Day, outcomes: [Outcome]) -> Bool {
  every each in outcomes {
    if each.must_collect_now {
      each.parcel.is_chilled and every compartment in day.compartments {
        if is_in(each, compartment) { not is_cold(compartment) }
      }
    }
  }
}

// A parcel is flagged if its household can't reach it, and not otherwise.
pub spec fn out_of_reach_is_flagged(day: Day, outcomes: [Outcome]) -> Bool {
  every each in outcomes {
    each.is_out_of_reach == any compartment in day.compartments {
      is_in(each, compartment) and not is_in_reach(each.parcel, compartment, day)
    }
  }
}

// A parcel is flagged if it's recorded in a compartment that's out of order, and not otherwise.
pub spec fn out_of_order_is_flagged(day: Day, outcomes: [Outcome]) -> Bool {
  every each in outcomes {
    each.was_in_out_of_order == any compartment in day.compartments {
      compartment.is_out_of_order and is_recorded_in(each.parcel, compartment)
    }
  }
}

// Whatever is in a compartment that's out of order was there before the plan.
pub spec fn out_of_order_gets_nothing(day: Day, outcomes: [Outcome]) -> Bool {
  every compartment in day.compartments {
    every each in outcomes {
      if compartment.is_out_of_order and is_in(each, compartment) {
        is_recorded_in(each.parcel, compartment)
      }
    }
  }
}

// A box is flagged if it's long-uncollected, and not otherwise, and its wait is counted right.
pub spec fn long_waits_are_flagged(day: Day, outcomes: [Outcome]) -> Bool {
  every each in outcomes {
    each.is_stale == (is_long_uncollected(each.parcel, day) and not each.parcel.is_chilled)
      and each.days_waited == day.date.day_number() - each.parcel.arrived.day_number()
  }
}

pub spec fn arrivals_are_flagged(arrivals: Set<Name>, outcomes: [Outcome]) -> Bool {
  every each in outcomes { each.is_arrival == arrivals.has(each.parcel.id) }
}

// A reminder is held back for `remind_after_days` after a parcel's last notice, and no longer.
pub spec fn reminders_wait(day: Day, outcomes: [Outcome]) -> Bool {
  every each in outcomes {
    each.was_told_lately
      == (each.parcel.told is some(told)
        and day.date.day_number() < told.day_number() + day.remind_after_days)
  }
}

// Nothing is put out of reach, chilled goods are put only in a fridge, and only long-uncollected
// boxes are sent to the back room.
pub spec fn parcels_go_where_they_suit(day: Day, outcomes: [Outcome]) -> Bool {
  every each in outcomes {
    if is_sent(each) and is_in_back_room(each) {
      is_long_uncollected(each.parcel, day) and not each.parcel.is_chilled
    } else if is_sent(each) {
      every compartment in day.compartments {
        if is_in(each, compartment) { is_suitable(each.parcel, compartment, day) }
      }
    } else {
      true
    }
  }
}

// The date's total may be past the limit already, if that has been lowered. Then nothing is moved.
pub spec fn moves_are_limited(day: Day, outcomes: [Outcome]) -> Bool {
  move_count(outcomes) == 0 or moves_so_far(day) + move_count(outcomes) <= day.max_moves
}

// A long-uncollected box goes to the back room, unless that would take a move and there's none
// left.
pub spec fn stale_boxes_leave(day: Day, outcomes: [Outcome]) -> Bool {
  every each in outcomes {
    if is_long_uncollected(each.parcel, day)
        and not each.parcel.is_chilled
        and not is_in_back_room(each) {
      each.parcel.location is not none and move_count(outcomes) == moves_allowed(day)
    }
  }
}

// No unplaced parcel could be added to a compartment that suits it, however it were turned. Nor
// could one that's warm, out of reach or in a compartment that's out of order, if a move is left.
pub spec fn no_room_is_overlooked(day: Day, outcomes: [Outcome]) -> Bool {
  every each in outcomes {
    every compartment in day.compartments {
      if is_waiting(each, day, outcomes)
          and is_suitable(each.parcel, compartment, day)
          and is_open_to(each.parcel, compartment, outcomes) {
        every stance: Dimensions {
          if is_stance_of(stance, each.parcel) and is_within(stance, compartment.size) {
            extent(stance, compartment) > room_left(outcomes, compartment)
          }
        }
      }
    }
  }
}

// Chilled goods come first, then residents who need a low door, then value, age and the order
// given.
pub spec fn ranks_follow_merit(day: Day, outcomes: [Outcome]) -> Bool {
  every i, first in outcomes {
    every j, second in outcomes {
      (first.rank < second.rank) == comes_before(first.parcel, second.parcel, i < j, day)
    }
  }
}

// A parcel goes from a locker that suited it to a shelf only if one that outranks it is put there.
pub spec fn lockers_are_lost_only_by_rank(day: Day, outcomes: [Outcome]) -> Bool {
  every each in outcomes {
    every locker in day.compartments {
      if locker.kind is :locker
          and is_recorded_in(each.parcel, locker)
          and is_suitable(each.parcel, locker, day)
          and (any shelf in day.compartments { shelf.kind is :shelf and is_in(each, shelf) }) {
        any other in outcomes {
          is_in(other, locker) and is_sent(other) and other.rank < each.rank
        }
      }
    }
  }
}

pub spec fn comes_before(a: Parcel, b: Parcel, is_listed_first: Bool, day: Day) -> Bool {
  if a.is_chilled != b.is_chilled { return a.is_chilled }
  if needs_low_door(a, day) != needs_low_door(b, day) { return needs_low_door(a, day) }
  if a.value != b.value { return a.value > b.value }
  if a.arrived.day_number() != b.arrived.day_number() {
    return a.arrived.day_number() < b.arrived.day_number()
  }

  is_listed_first
}

pub spec fn needs_low_door(parcel: Parcel, day: Day) -> Bool {
  any household in day.households {
    household.id == parcel.household and household.reach is not none
  }
}

pub spec fn is_waiting(outcome: Outcome, day: Day, outcomes: [Outcome]) -> Bool {
  is_left_behind = outcome.was_in_out_of_order and not is_sent(outcome)
  outcome.location is none
    or ((outcome.must_collect_now or outcome.is_out_of_reach or is_left_behind)
      and move_count(outcomes) < moves_allowed(day))
}

// The moves that were made on the day's date before this plan.
pub spec fn moves_so_far(day: Day) -> Int {
  made = day.moves_made else return 0
  if made.on == day.date { made.count } else { 0 }
}

pub spec fn moves_allowed(day: Day) -> Int {
  if moves_so_far(day) > day.max_moves { 0 } else { day.max_moves - moves_so_far(day) }
}

pub spec fn move_count(outcomes: [Outcome]) -> Int {
  outcomes.count(each => each.parcel.location is not none and is_sent(each))
}

pub spec fn is_in(outcome: Outcome, compartment: Compartment) -> Bool {
  outcome.location is some(name) and name == compartment.id
}

spec fn is_in_back_room(outcome: Outcome) -> Bool {
  outcome.location is some(name) and name == "back room"
}

// Whether the plan gives the parcel another location than it had.
pub spec fn is_sent(outcome: Outcome) -> Bool { outcome.location != outcome.parcel.location }

pub spec fn room_left(outcomes: [Outcome], compartment: Compartment) -> Int {
  extent(compartment.size, compartment) - outcomes.sum(each => if is_in(each, compartment) {
    extent(each.stance, compartment)
  } else {
    0
  })
}

// Whether the compartment isn't a locker that holds anything for a household but this parcel's.
pub spec fn is_open_to(parcel: Parcel, compartment: Compartment, outcomes: [Outcome]) -> Bool {
  compartment.kind is not :locker or every other in outcomes {
    if is_in(other, compartment) { other.parcel.household == parcel.household }
  }
}

pub spec fn is_suitable(parcel: Parcel, compartment: Compartment, day: Day) -> Bool {
  not compartment.is_out_of_order
    and (compartment.kind is :fridge) == parcel.is_chilled
    and is_in_reach(parcel, compartment, day)
}

spec fn is_cold(compartment: Compartment) -> Bool {
  compartment.kind is :fridge and not compartment.is_out_of_order
}

spec fn is_in_reach(parcel: Parcel, compartment: Compartment, day: Day) -> Bool {
  every household in day.households {
    if household.id == parcel.household and household.reach is some(reach) {
      compartment.door_height <= reach
    }
  }
}

spec fn is_long_uncollected(parcel: Parcel, day: Day) -> Bool {
  day.date.day_number() - parcel.arrived.day_number() >= day.back_room_after_days
}
