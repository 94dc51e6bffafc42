// Carries the room from one run to the next.
import ./changes { Changes, apply_changes, can_apply, parcels_after }
import ./day { Compartment, Count, Day, MovesMade, Parcel }
import ./notices { calls_for_notice, pickup_notices }
import ./plan { Outcome, Plan, make_plan }
import ./promises { is_in, move_count, moves_so_far, room_left }
import ./soundness { extent, is_sound, least_extent, recorded_extent }

pub data Run {
  plan: Plan,
  to_save: Day,  // as the plan leaves it
}

// All the steps of one run. `max_moves` stands in for the day's limit, and isn't saved.
pub fn run_day(day: Day, changes: Changes, max_moves: Count? = none) -> Run {
  claim succeeds == can_apply(changes, day)

  // Every parcel that wasn't collected is planned, and is saved where the plan puts it.
  claim if succeeds {
    result.plan.outcomes.map(outcome => outcome.parcel) == parcels_after(day, changes)
      and is_carried_out(result.plan.outcomes, result.to_save.parcels)
  }

  // A saved day is accepted, so it has no parcel twice.
  claim if succeeds { is_sound(result.to_save) }

  // Nothing else is changed, and so `max_moves` isn't saved.
  claim if succeeds {
    saved = result.to_save
    saved == Day { ..day, date: changes.date, parcels: saved.parcels, moves_made: saved.moves_made }
  }

  // The date's total of moves is saved, and no run takes it past the limit.
  claim if succeeds {
    moves = move_count(result.plan.outcomes)
    total = moves + if changes.date == day.date { moves_so_far(day) } else { 0 }
    moves_so_far(result.to_save) == total
      and (moves == 0 or total <= (max_moves else day.max_moves))
  }

  // A household is told of a parcel that arrives, changes place, is warm, is out of reach or is
  // left in a compartment that's out of order.
  claim if succeeds {
    notices = pickup_notices(result.plan)
    every outcome in result.plan.outcomes {
      if must_be_told(outcome, day, changes) {
        any notice in notices {
          notice.household == outcome.parcel.household and notice.parcels.has(outcome)
        }
      }
    }
  }

  changed = apply_changes(day, changes)
  limited = Day { ..changed, max_moves: max_moves else day.max_moves }
  plan = make_plan(limited, changes.arrival_ids())

  // Without this step, the proof that everyone is told takes a long search.
  prove every outcome in plan.outcomes {
    if must_be_told(outcome, day, changes) { calls_for_notice(outcome) }
  }

  to_save = day_after(changed, plan)
  prove every compartment in day.compartments {
    recorded_extent(compartment, to_save.parcels) <= extent(compartment.size, compartment)
  } by {
    same_extent(plan.outcomes, to_save.parcels, compartment)
  }

  Run { plan, to_save }
}

// The day once its plan has been carried out, and the notices have been sent.
pub fn day_after(day: Day, plan: Plan) -> Day {
  claim is_carried_out(plan.outcomes, result.parcels)
  claim result == Day { ..day, parcels: result.parcels, moves_made: result.moves_made }
  claim result.moves_made is some(made)
    and made.on == day.date
    and made.count
      == moves_so_far(day) + plan.outcomes.count(
        each => each.location is not none
          and each.parcel.location is not none
          and each.location != each.parcel.location
      )

  // A parcel counts as told just when a notice lists it.
  claim every index, outcome in plan.outcomes {
    is_listed = any notice in pickup_notices(plan) { notice.parcels.has(outcome) }
    result.parcels[index].told == if is_listed { day.date } else { outcome.parcel.told }
  }

  // A notice lists all of its household's parcels.
  notified = Set.of(pickup_notices(plan).map(notice => notice.household))
  parcels = plan.outcomes.map(outcome => Parcel {
    ..outcome.parcel,
    location: outcome.location,
    told: if notified.has(outcome.parcel.household) { day.date } else { outcome.parcel.told },
  })

  moves = plan.outcomes.count(outcome => outcome.action() is :move)
  Day { ..day, parcels, moves_made: MovesMade { on: day.date, count: day.earlier_moves() + moves } }
}

// Whether these are the plan's parcels, in order and in their new places. Only `told` may differ.
spec fn is_carried_out(outcomes: [Outcome], parcels: [Parcel]) -> Bool {
  parcels.size == outcomes.size and every index, outcome in outcomes {
    parcels[index]
      == Parcel { ..outcome.parcel, location: outcome.location, told: parcels[index].told }
  }
}

// Read back from their records, a compartment's parcels take up what they did in the plan.
proof fn same_extent(outcomes: [Outcome], parcels: [Parcel], compartment: Compartment) {
  require is_carried_out(outcomes, parcels)
  require every each in outcomes {
    if is_in(each, compartment) {
      extent(each.stance, compartment) == least_extent(each.parcel, compartment)
    }
  }

  claim recorded_extent(compartment, parcels)
    == extent(compartment.size, compartment) - room_left(outcomes, compartment)

  if outcomes.size > 0 {
    last = outcomes.size - 1
    same_extent(outcomes[..last], parcels[..last], compartment)
  }
}

spec fn must_be_told(outcome: Outcome, day: Day, changes: Changes) -> Bool {
  (any arrival in changes.arrivals { arrival.id == outcome.parcel.id })
    or outcome.location != outcome.parcel.location
    or outcome.must_collect_now
    or outcome.is_out_of_reach
    or any compartment in day.compartments {
      compartment.is_out_of_order and is_in(outcome, compartment)
    }
}
