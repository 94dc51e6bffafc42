// A plan as text for the concierge.
import unicode
import ./notices { pickup_notices }
import ./plan { Action, Outcome, Plan, Shortage }

// The sections come in the order that the work is done. Once the moved parcels are all out, no
// compartment holds more at any point than it will at the end.
const sections: [Action; 4] = [:move, :put_away, :leave_unplaced, :stay]

table heading(action: Action) -> Str {
  :move           => "MOVE (take all of these out first)"
  :put_away       => "PUT AWAY"
  :leave_unplaced => "UNPLACED (keep at the desk)"
  :stay           => "STAYING"
}

table explanation(shortage: Shortage) -> Str {
  :no_fridge   => "no fridge can hold it"
  :too_large   => "no locker or shelf can hold it"
  :no_low_door => "no door within reach"
  :no_room     => "no room"
}

// Lists every parcel once, and by rank within each section.
pub fn placement_list(plan: Plan) -> Text {
  ranked = plan.outcomes.sorted_by(outcome => outcome.rank)
  var text = summary(plan)
  for action in sections {
    rows = ranked.filter(outcome => outcome.action() == action).map(row)
    if rows.is_empty() { continue }

    text.add("\n{heading(action)}\n")
    titles: List<Text> = ["parcel", "for", "place", "WxDxH", "note"]
    for line in unicode.format_table([titles] + rows, []).lines() { text.add("  {line}\n") }
  }

  text
}

pub fn notice_list(plan: Plan) -> Text {
  notices = pickup_notices(plan)
  if notices.is_empty() { return "" }
  "\nPICKUP NOTICES\n" + notices.map(notice => "{notice}").join("\n")
}

fn summary(plan: Plan) -> Text {
  moves = plan.outcomes.count(outcome => outcome.action() is :move)
  put_away = plan.outcomes.count(outcome => outcome.action() is :put_away)
  unplaced = plan.outcomes.count(outcome => outcome.action() is :leave_unplaced)
  earlier = if plan.earlier_moves > 0 { ", {plan.earlier_moves} made earlier" } else { "" }
  "Plan for {plan.date}: {moves} to move (limit {plan.max_moves}{earlier}), "
    + "{put_away} to put away, {unplaced} unplaced\n"
}

fn row(outcome: Outcome) -> List<Text> {
  var place = "{outcome.location else "desk"}"
  if outcome.action() is :move and outcome.parcel.location is some(from) {
    place = "{from} -> {place}"
  }

  [outcome.parcel.id, outcome.parcel.household, place, "{outcome.stance}", remarks(outcome)]
}

fn remarks(outcome: Outcome) -> Text {
  var notes = List<Text>()
  if outcome.must_collect_now { notes.push("NOT COLD: COLLECT NOW") }
  if outcome.is_out_of_reach { notes.push("OUT OF REACH") }
  if outcome.shortage is some(shortage) { notes.push(explanation(shortage)) }
  if outcome.is_stale {
    notes.push("uncollected for {outcome.days_waited.with_noun("day", "days")}")
  }

  if outcome.parcel.is_upright { notes.push("this side up") }
  if outcome.was_in_out_of_order and outcome.parcel.location is some(name) {
    notes.push("{name} is out of order")
  }

  notes.join("; ")
}
