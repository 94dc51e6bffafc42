// Reads the printed plans of generated days as the concierge and the residents would, and judges
// what they'd read against the day's records.
import ../day { Day, Dimensions, Parcel }
import ../plan { make_plan }
import ../report
import ../samples { size, today }
import ./days { each_day }
import ./terms {
  can_hold, is_in_broken, is_overdue, is_too_high, is_warm, merit, planned, reach_of, stances_fit,
  turnings,
}

data Row {
  heading: Text,
  id: Text,
  household: Text,
  place: Text,
  stance: Dimensions,
  notes: List<Text>,
}

fn printed_rows(sample: Day) -> List<Row> {
  var rows = List<Row>(), heading = ""
  for line in report.placement_list(make_plan(sample)).lines() {
    if not line.starts_with("  ") { heading = line }
    if not line.starts_with("  ") or line.starts_with("  parcel ") { continue }

    cells = line.split_text("  ").map(cell => "{cell.trim()}").filter(cell => not cell.is_empty())
    [id, household, place, stance, ..] = cells else panic("a row has four cells or more")
    notes = cells[4..].flat_map(cell => cell.split_text("; ").map(note => "{note}"))
    rows.push(Row { heading, id, household, place, stance: size(stance), notes })
  }

  rows
}

fn age(parcel: Parcel) -> Int { today().day_number() - parcel.arrived.day_number() }

fn why_unplaced(sample: Day, parcel: Parcel) -> Text {
  large_enough = sample.compartments.filter(each => {
    not each.is_out_of_order
      and (each.kind is :fridge) == parcel.is_chilled
      and can_hold(each, [parcel])
  })

  if large_enough.any(each => each.door_height <= reach_of(parcel)) { return "no room" }
  if not large_enough.is_empty() { return "no door within reach" }
  if parcel.is_chilled { "no fridge can hold it" } else { "no locker or shelf can hold it" }
}

test "each row says where its parcel goes, under the heading for that job" (seed: u32) {
  sample = each_day(seed)
  rows = printed_rows(sample)
  expect rows.size == sample.parcels.size
  for index, parcel in planned(sample).after {
    [row] = rows.filter(each => each.id == parcel.id) else panic("not listed once")
    expect row.household == parcel.household

    from = "{sample.parcels[index].location else "desk"}"
    to = "{parcel.location else "desk"}"
    if to == "desk" {
      expect row.heading == "UNPLACED (keep at the desk)" and row.place == to
    } else if from == "desk" {
      expect row.heading == "PUT AWAY" and row.place == to
    } else if from == to {
      expect row.heading == "STAYING" and row.place == to
    } else {
      expect row.heading == "MOVE (take all of these out first)" and row.place == "{from} -> {to}"
    }
  }

  (moved, put_away, unplaced) = (
    rows.count(row => row.heading.starts_with("MOVE")),
    rows.count(row => row.heading.starts_with("PUT AWAY")),
    rows.count(row => row.heading.starts_with("UNPLACED")),
  )
  expect report.placement_list(make_plan(sample)).lines()[0]
    == "Plan for 2027-01-07: {moved} to move (limit {sample.max_moves}), {put_away} to put away, "
      + "{unplaced} unplaced"
}

test "parcels that are turned as printed fit the places that are printed" (seed: u32) {
  sample = each_day(seed)
  rows = printed_rows(sample)
  for parcel in sample.parcels {
    expect rows.any(row => row.id == parcel.id and turnings(parcel).has(row.stance))
  }

  for compartment in sample.compartments {
    held = rows.filter(row => row.place.split(' ').last() == compartment.id)
    expect stances_fit(compartment, held.map(row => row.stance))
  }
}

test "a row has each warning that applies to its parcel, and no other" (seed: u32) {
  sample = each_day(seed)
  rows = printed_rows(sample)
  for index, parcel in planned(sample).after {
    var notes = List<Text>()
    if is_warm(sample, parcel) { notes.push("NOT COLD: COLLECT NOW") }
    if is_too_high(sample, parcel) { notes.push("OUT OF REACH") }
    if parcel.location is none { notes.push(why_unplaced(sample, parcel)) }
    if is_overdue(parcel) { notes.push("uncollected for {age(parcel)} days") }
    if parcel.is_upright { notes.push("this side up") }
    before = sample.parcels[index]
    if is_in_broken(sample, before) and before.location is some(name) {
      notes.push("{name} is out of order")
    }

    expect rows.filter(row => row.id == parcel.id).map(row => row.notes) == [notes]
  }
}

fn whereabouts(parcel: Parcel) -> Text {
  match "{parcel.location else "desk"}"[..] {
    "desk" => "at the desk"
    "back room" => "in the back room"
    name => "in {name}"
  }
}

// What a resident should read about a parcel that was `before`, and is `after` once the work is
// done.
fn notice_line(sample: Day, before: Parcel, after: Parcel) -> Text {
  var line = "  {after.id}: {whereabouts(after)}."
  if before.location is not none and before.location != after.location {
    line = "  {after.id}: now {whereabouts(after)}. It was {whereabouts(before)}."
  }

  if is_warm(sample, after) {
    line.add(" It's chilled and not in a fridge")
    line.add(if is_in_broken(sample, after) { " that works." } else { "." })
  }

  if is_overdue(after) { line.add(" It has waited {age(after)} days.") }
  if is_in_broken(sample, after) and after.location is some(name) {
    line.add(" {name} is out of order, so ask at the desk.")
  } else if is_too_high(sample, after) {
    line.add(" That's too high for you, so ask at the desk.")
  }

  if after.location == "back room" { line.add(" Ask at the desk.") }
  line
}

test "a household with news is told where all its parcels are, and no others" (seed: u32) {
  plan = planned(each_day(seed))
  printed = report.notice_list(make_plan(plan.day))
  notices = printed.trim_prefix("\nPICKUP NOTICES\n").split_text("\n\n").list()
  for household in plan.day.households {
    var own = List.filled_by(plan.after.size, index => index)
    own.retain(index => plan.after[index].household == household.id)
    own.sort_with((a, b) => merit(plan.after[a]) > merit(plan.after[b]))
    is_urgent = own.any(index => is_warm(plan.day, plan.after[index]))
    has_news = is_urgent or own.any(index => {
      parcel = plan.after[index]
      is_unchanged = parcel.location is not none and parcel == plan.day.parcels[index]
      not is_unchanged
        or is_too_high(plan.day, parcel)
        or is_in_broken(plan.day, parcel)
        or is_overdue(parcel)
    })

    received = notices.filter(notice => notice.starts_with("To {household.id}: "))
    expect received.size == if has_news { 1 } else { 0 }
    for notice in received {
      urgency = if is_urgent { "COLLECT NOW, chilled goods aren't cold. " } else { "" }
      count = if own.size == 1 { "1 parcel" } else { "{own.size} parcels" }
      lines = own.map(index => notice_line(plan.day, plan.day.parcels[index], plan.after[index]))
      expect notice.trim_end()
        == "To {household.id}: {urgency}You have {count}.\n" + lines.join("\n")
    }
  }

  expect notices.map(notice => not notice.contains("COLLECT NOW")).is_sorted()
}
