// Carries the room from one run to the next.
import ./changes { Changes, apply_changes }
import ./day { Count, Day, MovesMade, Parcel }
import ./notices { pickup_notices }
import ./plan { Plan, make_plan }

pub data Run {
  plan: Plan,
  to_save: Day,  // as the plan leaves it
}

// All the steps of one run. `max_moves` stands in for the day's limit, and isn't saved.
pub fn run_day(day: Day, changes: Changes, max_moves: Count? = none) -> Run {
  changed = apply_changes(day, changes)
  limited = Day { ..changed, max_moves: max_moves else day.max_moves }
  plan = make_plan(limited, changes.arrival_ids())
  Run { to_save: day_after(changed, plan), plan }
}

// The day once its plan has been carried out, and the notices have been sent.
pub fn day_after(day: Day, plan: Plan) -> Day {
  // A notice lists all of its household's parcels.
  notified = Set.of(pickup_notices(plan).map(notice => notice.household))
  parcels = plan.outcomes.map(outcome => Parcel {
    ..outcome.parcel,
    location: outcome.location,
    told: if notified.has(outcome.parcel.household) { day.date } else { outcome.parcel.told },
  })

  moves = plan.outcomes.count(outcome => outcome.action() is :move)
  Day { ..day, parcels, moves_made: MovesMade { on: day.date, count: day.earlier_moves() + moves } }
}
