// The library's entry point: `make_plan` takes a day, and says what becomes of each parcel.
import time
import ./contents { Spot, filled }
import ./day { Compartment, Count, Day, Dimensions, Name, Parcel }
import ./fitting { best_stance, is_stance_of, is_within }
import ./inventory { Inventory, Place, back_room_name }
import ./layout { Layout }
import ./planner
import ./promises {
  extent, is_in, is_in_back_room, is_in_reach, is_long_uncollected, is_open_to, is_sent, room_left,
}
import ./ranking { Ranking }

pub data Plan {
  date: time.Date,
  outcomes: List<Outcome>,  // one for each of the day's parcels, in the same order
  max_moves: Count,
}

pub data Outcome {
  parcel: Parcel,      // as it was given, so its own location is the one before the plan
  location: Name?,     // a compartment's id or "back room", or none if it's unplaced
  stance: Dimensions,  // how it's turned there
  rank: Size,          // 0 had first choice
  days_waited: Int,
  must_collect_now: Bool,  // it's chilled, and not in a fridge
  is_out_of_reach: Bool,   // it was found behind a door that's too high, and is still there
  is_stale: Bool,          // it's due for the back room, or is there already
  shortage: Shortage?,     // why it's unplaced
}

pub type Shortage = no_fridge | too_large | no_low_door | no_room

pub type Action = stay | move | put_away | leave_unplaced

pub fn Outcome.action(self) -> Action {
  if @location is none { return :leave_unplaced }
  if @parcel.location is none { return :put_away }
  if @location == @parcel.location { :stay } else { :move }
}

// Fails if the day's records contradict each other, or its current contents can't be as recorded.
pub fn make_plan(day: Day) -> Plan {
  // Every parcel has one outcome, whose location is real or none. One that had a location has one.
  claim if succeeds { result.outcomes.size == day.parcels.size }
  claim if succeeds {
    every index, each in result.outcomes { each.parcel == day.parcels[index] }
  }

  claim if succeeds {
    every each in result.outcomes {
      if each.location is none {
        each.parcel.location is none
      } else {
        is_in_back_room(each) or any compartment in day.compartments { is_in(each, compartment) }
      }
    }
  }

  // A locker holds one household's parcels, and everything fits as it's turned.
  claim if succeeds {
    every each in result.outcomes {
      every compartment in day.compartments {
        if is_in(each, compartment) {
          is_open_to(each.parcel, compartment, result.outcomes)
            and is_stance_of(each.stance, each.parcel)
            and is_within(each.stance, compartment.size)
        }
      }
    }
  }

  claim if succeeds {
    every compartment in day.compartments { room_left(result.outcomes, compartment) >= 0 }
  }

  // Chilled goods are in a fridge or flagged.
  claim if succeeds {
    every each in result.outcomes {
      if each.parcel.is_chilled and not each.must_collect_now {
        any compartment in day.compartments {
          compartment.kind is :fridge and is_in(each, compartment)
        }
      }
    }
  }

  // No parcel is put out of its household's reach, and chilled goods are put only in a fridge.
  claim if succeeds {
    every each in result.outcomes {
      every compartment in day.compartments {
        if is_sent(each) and is_in(each, compartment) {
          is_in_reach(each.parcel, compartment, day)
            and (compartment.kind is :fridge) == each.parcel.is_chilled
        }
      }
    }
  }

  // Only long-uncollected dry goods are sent to the back room, and the moves are within the limit.
  claim if succeeds {
    every each in result.outcomes {
      if is_sent(each) and is_in_back_room(each) {
        is_long_uncollected(each.parcel, day) and not each.parcel.is_chilled
      }
    }
  }

  claim if succeeds {
    result.outcomes.count(each => each.parcel.location is not none and is_sent(each))
      <= day.max_moves
  }

  // No parcel is unplaced that could be added to a compartment, however it were turned.
  claim if succeeds {
    every each in result.outcomes {
      every compartment in day.compartments {
        every stance: Dimensions {
          if each.location is none
              and (compartment.kind is :fridge) == each.parcel.is_chilled
              and is_in_reach(each.parcel, compartment, day)
              and is_open_to(each.parcel, compartment, result.outcomes)
              and is_stance_of(stance, each.parcel)
              and is_within(stance, compartment.size) {
            extent(stance, compartment) > room_left(result.outcomes, compartment)
          }
        }
      }
    }
  }

  inventory = Inventory(day)
  ranking = Ranking(inventory)
  var layout = Layout(inventory)
  planner.arrange(edit layout, ranking)

  outcomes = List.filled_by(day.parcels.size, parcel => outcome(layout, ranking, parcel))
  prove every at, compartment in day.compartments {
    room_left(outcomes, compartment)
      == extent(compartment.size, compartment) - filled(layout.contents.spots, at, compartment.kind)
  } by {
    same_room(outcomes, layout.contents.spots, at, compartment)
  }

  Plan { date: day.date, outcomes, max_moves: day.max_moves }
}

proof fn same_room(outcomes: [Outcome], spots: [Spot], at: Size, compartment: Compartment) {
  require outcomes.size == spots.size
  require every index, each in outcomes {
    each.stance == spots[index].stance
      and is_in(each, compartment) == (spots[index].place == :inside(at))
  }

  claim room_left(outcomes, compartment)
    == extent(compartment.size, compartment) - filled(spots, at, compartment.kind)

  if outcomes.size > 0 {
    same_room(outcomes[..outcomes.size - 1], spots[..spots.size - 1], at, compartment)
  }
}

fn outcome(layout: Layout, ranking: Ranking, parcel: Size) -> Outcome {
  inventory = layout.inventory()
  spot = layout.contents.spots[parcel]
  Outcome {
    parcel: inventory.day.parcels[parcel],
    location: name_of(spot.place, inventory.day),
    stance: spot.stance,
    rank: ranking.ranks[parcel],
    days_waited: inventory.days_waited(parcel),
    must_collect_now: inventory.would_warm(parcel, spot.place),
    is_out_of_reach: inventory.is_too_high(parcel, spot.place),
    is_stale: inventory.is_stale(parcel),
    shortage: if spot.place is :desk { shortage(inventory, parcel) } else { none },
  }
}

fn name_of(place: Place, day: Day) -> Name? {
  match place {
    :desk => none
    :back_room => back_room_name
    :inside(at) => day.compartments[at].id
  }
}

// Tells a parcel that has to wait its turn from one that no compartment will ever take.
fn shortage(inventory: Inventory, parcel: Size) -> Shortage {
  record = inventory.day.parcels[parcel]
  var reason = if record.is_chilled { Shortage.no_fridge } else { :too_large }
  for at, compartment in inventory.day.compartments {
    if (compartment.kind is :fridge) != record.is_chilled { continue }
    if best_stance(record, compartment) is none { continue }
    if inventory.can_reach(parcel, at) { return :no_room }
    reason = :no_low_door
  }

  reason
}
