// The examples in README.md.
import ./day { Day }
import ./notices { pickup_notices }
import ./plan { make_plan }
import ./report

const thursday: [u8] = embed "../examples/thursday.json"
const readme: [u8] = embed "../README.md"

fn households_to_call(source: [u8]) -> List<Text> {
  plan = make_plan(Day.from_json(source))
  pickup_notices(plan).filter(notice => notice.is_urgent()).map(notice => "{notice.household}")
}

test "the library's example finds the household whose meal kit is warm" {
  expect households_to_call(thursday) == ["2B"]
}

test "the plan that's shown is the one that's printed" {
  printed = report.placement_list(make_plan(Day.from_json(thursday)))
  (shown, _) = printed.cut_text("\nSTAYING")
  expect readme.contains(
    shown.lines().map(line => if line.is_empty() { "" } else { "    {line}" }).join("\n")
  )
}
