// The examples in README.md.
import json
import ./carrying { run_day }
import ./changes { Changes }
import ./day { Compartment, Day }
import ./notices { pickup_notices }
import ./plan { make_plan }
import ./report

const thursday: [u8] = embed "../examples/thursday.json"
const friday: [u8] = embed "../examples/friday-changes.json"
const readme: [u8] = embed "../README.md"

fn households_to_call(source: [u8]) -> List<Text> {
  plan = make_plan(Day.from_json(source))
  pickup_notices(plan).filter(notice => notice.is_urgent()).map(notice => "{notice.household}")
}

fn carried_on(room: [u8], changes: [u8]) -> Text {
  run = run_day(Day.from_json(room), Changes.from_json(changes))
  run.to_save.to_json()
}

fn is_shown(text: Str) -> Bool {
  readme.contains(
    text.lines().map(line => if line.is_empty() { "" } else { "    {line}" }).join("\n")
  )
}

test "the library's example finds the household whose meal kit is warm" {
  expect households_to_call(thursday) == ["2B"]
}

test "the plan that's shown is the one that's printed" {
  printed = report.placement_list(make_plan(Day.from_json(thursday)))
  (shown, _) = printed.cut_text("\nSTAYING")
  expect is_shown(shown)
}

test "the second day that's shown follows from the first" {
  room = carried_on(thursday, `{"date": "2027-01-07"}`)
  plan = run_day(Day.from_json(room), Changes.from_json(friday)).plan
  expect is_shown(friday.utf8_lossy())
  expect is_shown(report.placement_list(plan) + report.notice_list(plan))
}

test "the locker that's shown out of order is emptied as shown" {
  marked =
    `{"id": "L1", "kind": "locker", "size": "40x45x30", "door_height": 170, "out_of_order": true}`
  var room = Day.from_json(carried_on(thursday, `{"date": "2027-01-07"}`))
  room.compartments[0] = json.decode_strict<Compartment>(marked)
  printed = report.placement_list(run_day(room, Changes.from_json(friday)).plan)
  moves = printed.split_text("\n\n").list()[1]
  expect is_shown(marked) and moves.starts_with("MOVE") and is_shown(moves)
}
