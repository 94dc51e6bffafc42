// The library's entry point: `make_plan` takes a day, and says what becomes of each parcel.
import time
import ./contents { Spot, filled }
import ./day { Compartment, Count, Day, Dimensions, Name, Parcel }
import ./fitting { best_stance }
import ./inventory { Inventory, Place, back_room_name }
import ./layout { Layout, moved_count }
import ./ousting { was_ousted }
import ./planner
import ./promises { is_in, is_suitable, is_waiting, move_count, room_left }
import ./ranking { Ranking }
import ./soundness { extent, is_recorded_in, is_sound }

pub data Plan {
  date: time.Date,
  outcomes: List<Outcome>,  // one for each of the day's parcels, in the same order
  max_moves: Count,         // for the whole date
  earlier_moves: Count,     // made on this date, before this plan
}

pub data Outcome {
  parcel: Parcel,      // as it was given, so its own location is the one before the plan
  location: Name?,     // a compartment's id or "back room", or none if it's unplaced
  stance: Dimensions,  // how it's turned there
  rank: Size,          // 0 had first choice
  days_waited: Int,
  is_arrival: Bool,           // it came with this run's changes
  must_collect_now: Bool,     // it's chilled, and not in a fridge that works
  is_out_of_reach: Bool,      // it was found behind a door that's too high, and is still there
  is_stale: Bool,             // it's due for the back room, or is there already
  was_told_lately: Bool,      // it's too soon for a reminder
  was_in_out_of_order: Bool,  // it was found in a compartment that's out of order, and may still be
  shortage: Shortage?,        // why it's unplaced
}

pub type Shortage = no_fridge | too_large | no_low_door | no_room

pub type Action = stay | move | put_away | leave_unplaced

pub fn Outcome.action(self) -> Action {
  if @location is none { return :leave_unplaced }
  if @parcel.location is none { return :put_away }
  if @location == @parcel.location { :stay } else { :move }
}

// Whether it's left in a compartment that's out of order, for want of a place or a move.
pub fn Outcome.is_stranded(self) -> Bool { @was_in_out_of_order and @action() is :stay }

// Fails if the day's records contradict each other, or its current contents can't be as recorded.
// `arrivals` are the ids of the parcels that have just come, whose households are always told.
pub fn make_plan(day: Day, arrivals: Set<Name> = Set()) -> Plan {
  claim terminates
  claim succeeds == is_sound(day)
  claim if succeeds { promises.no_parcel_is_lost(day, result.outcomes) }
  claim if succeeds { promises.no_locker_is_shared(day, result.outcomes) }
  claim if succeeds { promises.everything_fits(day, result.outcomes) }
  claim if succeeds { promises.no_room_is_wasted(day, result.outcomes) }
  claim if succeeds { promises.chilled_is_cold_or_flagged(day, result.outcomes) }
  claim if succeeds { promises.only_warm_goods_are_urgent(day, result.outcomes) }
  claim if succeeds { promises.out_of_reach_is_flagged(day, result.outcomes) }
  claim if succeeds { promises.out_of_order_is_flagged(day, result.outcomes) }
  claim if succeeds { promises.out_of_order_gets_nothing(day, result.outcomes) }
  claim if succeeds { promises.long_waits_are_flagged(day, result.outcomes) }
  claim if succeeds { promises.arrivals_are_flagged(arrivals, result.outcomes) }
  claim if succeeds { promises.reminders_wait(day, result.outcomes) }
  claim if succeeds { promises.parcels_go_where_they_suit(day, result.outcomes) }
  claim if succeeds { promises.moves_are_limited(day, result.outcomes) }
  claim if succeeds { promises.stale_boxes_leave(day, result.outcomes) }
  claim if succeeds { promises.no_room_is_overlooked(day, result.outcomes) }
  claim if succeeds { promises.ranks_follow_merit(day, result.outcomes) }
  claim if succeeds { promises.lockers_are_lost_only_by_rank(day, result.outcomes) }

  inventory = Inventory(day)
  ranking = Ranking(inventory)
  var layout = Layout(inventory)
  planner.arrange(edit layout, ranking)

  outcomes = List.filled_by(day.parcels.size, parcel => outcome(layout, ranking, arrivals, parcel))

  // A compartment's name stands for its position, since no two have the same one.
  prove every at, compartment in day.compartments {
    every parcel, each in outcomes {
      is_in(each, compartment) == (layout.contents.spots[parcel].place == :inside(at))
    }
  }

  prove every at, compartment in day.compartments {
    room_left(outcomes, compartment)
      == extent(compartment.size, compartment) - filled(layout.contents.spots, at, compartment.kind)
  } by {
    same_room(outcomes, layout.contents.spots, at, compartment)
  }

  prove move_count(outcomes) == layout.moves by {
    same_moves(outcomes, layout.contents.inventory.origins, layout.contents.spots)
  }

  prove every parcel, each in outcomes {
    every at, compartment in day.compartments {
      if is_waiting(each, day, outcomes) and is_suitable(each.parcel, compartment, day) {
        every stance: Dimensions { not layout.contents.has_room(parcel, at, stance) }
      }
    }
  } by {
    prove not layout.overlooks(parcel, at)
  }

  // Without this step, the proof that no room is overlooked takes a long search.
  prove every parcel, each in outcomes {
    every at, compartment in day.compartments {
      if promises.is_open_to(each.parcel, compartment, outcomes) {
        layout.contents.is_open_to(parcel, at)
      }
    }
  }

  // Each parcel that has gone from its locker to a shelf has lost it to a better one.
  prove every parcel, each in outcomes {
    every locker in day.compartments {
      if locker.kind is :locker
          and is_recorded_in(each.parcel, locker)
          and is_suitable(each.parcel, locker, day)
          and layout.contents.spots[parcel].place is :inside(now)
          and day.compartments[now].kind is :shelf {
        any other in outcomes {
          is_in(other, locker) and promises.is_sent(other) and other.rank < each.rank
        }
      }
    }
  } by {
    prove not was_ousted(layout, ranking, parcel)
  }

  Plan { date: day.date, outcomes, max_moves: day.max_moves, earlier_moves: day.earlier_moves() }
}

fn outcome(layout: Layout, ranking: Ranking, arrivals: Set<Name>, parcel: Size) -> Outcome {
  inventory = layout.inventory()
  spot = layout.contents.spots[parcel]
  Outcome {
    parcel: inventory.day.parcels[parcel],
    location: name_of(spot.place, inventory.day),
    stance: spot.stance,
    rank: ranking.ranks[parcel],
    days_waited: inventory.days_waited(parcel),
    is_arrival: arrivals.has(inventory.day.parcels[parcel].id),
    must_collect_now: inventory.would_warm(parcel, spot.place),
    is_out_of_reach: inventory.is_too_high(parcel, spot.place),
    is_stale: inventory.is_stale(parcel),
    was_told_lately: inventory.was_told_lately(parcel),
    was_in_out_of_order: inventory.is_out_of_order(inventory.origins[parcel]),
    shortage: if spot.place is :desk { shortage(inventory, parcel) } else { none },
  }
}

fn name_of(place: Place, day: Day) -> Name? {
  match place {
    :desk => none
    :back_room => back_room_name
    :inside(at) => day.compartments[at].id
  }
}

// Tells a parcel that has to wait its turn from one that no compartment will ever take.
fn shortage(inventory: Inventory, parcel: Size) -> Shortage {
  record = inventory.day.parcels[parcel]
  var reason = if record.is_chilled { Shortage.no_fridge } else { :too_large }
  for at, compartment in inventory.day.compartments {
    if compartment.is_out_of_order { continue }
    if (compartment.kind is :fridge) != record.is_chilled { continue }
    if best_stance(record, compartment) is none { continue }
    if inventory.can_reach(parcel, at) { return :no_room }
    reason = :no_low_door
  }

  reason
}

// Adding up a compartment's parcels by its name gives the same as by its position.
proof fn same_room(outcomes: [Outcome], spots: [Spot], at: Size, compartment: Compartment) {
  require outcomes.size == spots.size
  require every index, each in outcomes {
    each.stance == spots[index].stance
      and is_in(each, compartment) == (spots[index].place == :inside(at))
  }

  claim room_left(outcomes, compartment)
    == extent(compartment.size, compartment) - filled(spots, at, compartment.kind)

  if outcomes.size > 0 {
    same_room(outcomes[..outcomes.size - 1], spots[..spots.size - 1], at, compartment)
  }
}

// Counting the moves by the parcels' records gives the same as by their places.
proof fn same_moves(outcomes: [Outcome], origins: [Place], spots: [Spot]) {
  require outcomes.size == spots.size and spots.size <= origins.size
  require every index, each in outcomes {
    (each.parcel.location is not none and promises.is_sent(each))
      == (origins[index] is not :desk and spots[index].place != origins[index])
  }

  claim move_count(outcomes) == moved_count(origins, spots)

  if outcomes.size > 0 {
    same_moves(outcomes[..outcomes.size - 1], origins, spots[..spots.size - 1])
  }
}
