// What each household is told.
import ./day { Name }
import ./inventory { back_room_name }
import ./plan { Outcome, Plan }

pub data Notice {
  household: Name,
  parcels: List<Outcome>,  // all of theirs, by rank, so that one trip collects them
}

// One notice for each household that has news, with the urgent ones first.
pub fn pickup_notices(plan: Plan) -> List<Notice> {
  // Nobody misses a parcel that they should hear of.
  claim every outcome in plan.outcomes {
    if calls_for_notice(outcome) {
      any notice in result { notice.parcels.has(outcome) }
    }
  }

  // Nobody gets a notice that says nothing new.
  claim every notice in result {
    any outcome in notice.parcels { calls_for_notice(outcome) }
  }

  // A notice leaves out none of its household's parcels.
  claim every notice in result {
    every outcome in plan.outcomes {
      if outcome.parcel.household == notice.household { notice.parcels.has(outcome) }
    }
  }

  // A notice has only what the plan says of that household's own parcels.
  claim every notice in result {
    every outcome in notice.parcels {
      outcome.parcel.household == notice.household and plan.outcomes.has(outcome)
    }
  }

  by_household(plan.outcomes.sorted_by(outcome => outcome.rank))
    .filter(notice => notice.parcels.any(is_news))
    .sorted_by(notice => not notice.is_urgent())
}

pub spec fn calls_for_notice(outcome: Outcome) -> Bool {
  outcome.is_arrival
    or outcome.location != outcome.parcel.location
    or outcome.must_collect_now
    or outcome.is_out_of_reach
    or (outcome.was_in_out_of_order and outcome.location is not none)  // whether it stays or goes
    or ((outcome.location is none or outcome.is_stale) and not outcome.was_told_lately)
}

fn by_household(outcomes: [Outcome]) -> List<Notice> {
  claim every notice in result {
    every outcome in outcomes {
      if outcome.parcel.household == notice.household { notice.parcels.has(outcome) }
    }
  }

  claim every outcome in outcomes {
    any notice in result { notice.parcels.has(outcome) }
  }

  claim every notice in result {
    every outcome in notice.parcels {
      outcome.parcel.household == notice.household and outcomes.has(outcome)
    }
  }

  groups = outcomes.group_by(outcome => outcome.parcel.household)
  groups.entry_list().map(group => Notice { household: group.key, parcels: group.value })
}

fn is_news(outcome: Outcome) -> Bool {
  if outcome.is_arrival or outcome.must_collect_now or outcome.is_out_of_reach { return true }
  if outcome.location != outcome.parcel.location or outcome.is_stranded() { return true }
  if outcome.was_told_lately { return false }
  outcome.action() is :leave_unplaced or outcome.is_stale
}

pub fn Notice.is_urgent(self) -> Bool { @parcels.any(outcome => outcome.must_collect_now) }

pub Notice is Shown {
  fn text(self) -> Text {
    claim result.starts_with("To {@household}: COLLECT NOW")
      == any outcome in @parcels { outcome.must_collect_now }

    urgency = if @is_urgent() { "COLLECT NOW, chilled goods aren't cold. " } else { "" }
    var text =
      "To {@household}: {urgency}You have {@parcels.size.with_noun("parcel", "parcels")}.\n"
    for outcome in @parcels { text.add("  {outcome.parcel.id}: {directions(outcome)}\n") }
    text
  }
}

fn directions(outcome: Outcome) -> Text {
  var text = "{whereabouts(outcome.location)}."
  if outcome.action() is :move {
    text = "now {whereabouts(outcome.location)}. It was {whereabouts(outcome.parcel.location)}."
  }

  if outcome.must_collect_now {
    fridge = if outcome.is_stranded() { "a fridge that works" } else { "a fridge" }
    text.add(" It's chilled and not in {fridge}.")
  }

  if outcome.is_stale {
    text.add(" It has waited {outcome.days_waited.with_noun("day", "days")}.")
  }

  if outcome.is_stranded() and outcome.location is some(name) {
    text.add(" {name} is out of order, so ask at the desk.")
  } else if outcome.is_out_of_reach {
    text.add(" That's too high for you, so ask at the desk.")
  }

  if outcome.location is some(name) and name == back_room_name { text.add(" Ask at the desk.") }
  text
}

fn whereabouts(location: Name?) -> Text {
  name = location else return "at the desk"
  if name == back_room_name { "in the back room" } else { "in {name}" }
}
