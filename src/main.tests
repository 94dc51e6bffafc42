// The command's options and input, and what it refuses. The plans that it prints, and the days
// that it saves, are tested by subject in examples/.
import server/scenarios { CommandResult, read_file, run_command, start_command, write_file }
import ./examples/running { refused, small_changes, small_day, small_plan, with_tool }

test "the plan is printed, from a file or from standard input" with scenarios {
  with_tool(files: [("day.json", small_day)], () => {
    expect run_command("day.json") == CommandResult { stdout: small_plan }
    expect run_command("", input: small_day) == CommandResult { stdout: small_plan }
  })
}

test "--max-moves overrides the file" with scenarios {
  with_tool(files: [("day.json", small_day)], () => {
    printed = run_command("day.json --max-moves 0").stdout
    expect printed.starts_with("Plan for 2027-01-07: 0 to move (limit 0),")
    expect printed.contains("P1      1A   L1     20x30x10  OUT OF REACH\n")
    expect run_command("day.json --max-moves -1").exit_code == 2
  })
}

test "a day that's wrong gets no plan" with scenarios {
  with_tool(() => {
    expect run_command("", input: small_day.replace(`"location": "S1"`, `"location": "L1"`))
      == refused("parcel P2 is recorded in L1, which holds another household's parcels")
    expect run_command("", input: small_day.replace(`{"id": "2B"}`, `{"id": "2b"}`))
      == refused("parcel P2 is for 2B, which isn't a listed household")
    expect run_command("", input: small_day.replace("160", "-1"))
      == refused(`"compartments[0].door_height": must be at least 0`)
    expect run_command("x")
      == CommandResult { exit_code: 2, stderr: "package-room: \"x\": no such file or folder\n" }
  })
}

const shared_locker = """
  \{
    "date": "2027-01-07",
    "compartments": [
      \{"id": "L1", "kind": "locker", "size": "30x30x30", "door_height": 150}
    ],
    "households": [\{"id": "A"}, \{"id": "B"}],
    "parcels": [
      \{"id": "mug", "household": "A", "size": "10x10x10", "arrived": "2027-01-06",
       "location": "L1"},
      \{"id": "socks", "household": "B", "size": "10x10x10", "arrived": "2027-01-06",
       "location": "L1"}
    ]
  }
  """

test "a locker that's recorded with two households' parcels is named" with scenarios {
  with_tool(() => {
    expect run_command("", input: shared_locker)
      == refused("parcel socks is recorded in L1, which holds another household's parcels")
  })
}

fn after_moves(on: Str, count: Int) -> Text {
  small_day.replace(
    `"parcels"`,
    "\"moves_made\": \{\"on\": \"{on}\", \"count\": {count}}, \"parcels\"",
  )
}

test "the heading shows the moves that were made earlier that date" with scenarios {
  with_tool(() => {
    expect run_command("", input: after_moves("2027-01-07", 9)).stdout
      == small_plan.replace("(limit 10)", "(limit 10, 9 made earlier)")
    expect run_command("--max-moves 1", input: after_moves("2027-01-07", 2)).stdout
      .starts_with("Plan for 2027-01-07: 0 to move (limit 1, 2 made earlier),")
    expect run_command("", input: after_moves("2027-01-07", 0)).stdout == small_plan
    expect run_command("", input: after_moves("2027-01-06", 10)).stdout == small_plan
    expect run_command("", input: after_moves("2027-01-08", 0))
      == refused("moves_made is on 2027-01-08, which is after the day's date")
    expect run_command("", input: after_moves("2027-01-07", -1))
      == refused(`"moves_made.count": must be at least 0`)
  })
}

test "a locker that's listed again with a stray space isn't taken for another" with scenarios {
  with_tool(() => {
    expect run_command("", input: small_day.replace(`"id": "L2"`, `"id": "L1 "`)).exit_code == 1
  })
}

fn try_to_run(source: [u8], changes: [u8]?) {
  run = run_from_json(source, changes, none) catch _ { return }
  expect (report.placement_list(run.plan) + report.notice_list(run.plan)).starts_with("Plan for ")
  expect Day.from_json(run.to_save.to_json()) == run.to_save
}

test "damaged input is planned or refused, and never panics" (position: u16, new_byte: u8?) {
  var input = copy small_day.bytes
  index = Int(position) % input.size
  if new_byte is some(byte) { input[index] = byte } else { input.truncate(index) }
  try_to_run(input, none)
}

test "a reader that goes away ends the tool with 141" with scenarios {
  with_tool(files: [("day.json", small_day)], () => {
    process = start_command("day.json")
    process.close_output()
    expect process.wait_for_exit(1m) == 141
  })
}

fn run_with(changes: Str) -> CommandResult {
  write_file("changes.json", changes)
  run_command("day.json --changes changes.json")
}

test "the changes are made before the day is planned" with scenarios {
  with_tool(files: [("day.json", small_day)], () => {
    printed = run_with(small_changes).stdout
    expect printed.starts_with("Plan for 2027-01-08: 0 to move (limit 10), 0 to put away, 0 unp")
    expect printed.ends_with("PICKUP NOTICES\nTo 1A: You have 1 parcel.\n  P5: in L2.\n")
    expect run_command("--changes changes.json", input: small_day).stdout == printed
    expect run_with(`{"date": "2027-01-07"}`) == CommandResult { stdout: small_plan }
  })
}

test "changes that are wrong get no plan" with scenarios {
  with_tool(files: [("day.json", small_day)], () => {
    expect run_with(small_changes.replace("01-08", "01-06"))
      == refused("the changes' date, 2027-01-06, is earlier than the day's, 2027-01-07")
    expect run_with(small_changes.replace("P3", "P1")) == refused("parcel P1 is collected twice")
    expect run_with(small_changes.replace("P3", "P9"))
      == refused("parcel P9 is collected, but isn't among the day's parcels")
    expect run_with(small_changes.replace(`"location": "L2"`, `"told": "2027-01-09"`))
      == refused("parcel P5 has a told that's after the day's date")
    expect run_with(small_changes.replace("collected", "colected")) == refused(
      `in the changes: "colected": line 3: colected isn't allowed here. Did you mean collected?`
    )
    expect run_with(small_changes.replace("location", "place")) == refused(
      `in the changes: "arrivals[0].place": line 4: the name at column 65 isn't allowed here`
    )
    expect run_with("\{}") == refused(`in the changes: "date": is needed`)
    expect run_command("day.json --changes x")
      == CommandResult { exit_code: 2, stderr: "package-room: \"x\": no such file or folder\n" }
  })
}

const one_locker = """
  \{
    "date": "2027-01-07",
    "compartments": [
      \{"id": "L1", "kind": "locker", "size": "30x30x30", "door_height": 150}
    ],
    "households": [\{"id": "A"}],
    "parcels": []
  }
  """

test "changes for an earlier date are refused, even if nothing came or went" with scenarios {
  with_tool(files: [("day.json", one_locker)], () => {
    expect run_with(`{"date": "2027-01-06"}`)
      == refused("the changes' date, 2027-01-06, is earlier than the day's, 2027-01-07")
  })
}

test "damaged changes are made or refused, and never panic" (position: u16, new_byte: u8?) {
  var input = copy small_changes.bytes
  index = Int(position) % input.size
  if new_byte is some(byte) { input[index] = byte } else { input.truncate(index) }
  try_to_run(small_day, input)
}

const empty_room = """
  \{
    "date": "2027-01-07",
    "compartments": [
      \{"id": "L1", "kind": "locker", "size": "30x30x30", "door_height": 150},
      \{"id": "Fridge", "kind": "fridge", "size": "40x30x30", "door_height": 150}
    ],
    "households": [\{"id": "A"}, \{"id": "B"}, \{"id": "C"}],
    "parcels": []
  }
  """

const late_changes = """
  \{
    "date": "2027-01-07",
    "arrivals": [
      \{"id": "insulin", "household": "A", "size": "10x10x10", "chilled": true}
    ]
  }
  """

const friday_changes = """
  \{
    "date": "2027-01-08",
    "arrivals": [
      \{"id": "books", "household": "B", "size": "20x20x20"}
    ]
  }
  """

const late_plan = """
  Plan for 2027-01-07: 0 to move (limit 10), 1 to put away, 0 unplaced

  PUT AWAY
    parcel   for  place   WxDxH     note
    insulin  A    Fridge  10x10x10

  PICKUP NOTICES
  To A: You have 1 parcel.
    insulin: in Fridge.

  """

fn with_two_deliveries(scene: fn()) {
  with_tool(files: [("day.json", small_day)], () => {
    write_file("room.json", empty_room)
    write_file("late.json", late_changes)
    write_file("friday.json", friday_changes)
    scene()
  })
}

test "two files of changes are refused, and the first can then be given alone" with scenarios {
  with_two_deliveries(() => {
    result = run_command("room.json --changes late.json --changes friday.json --save room.json")
    expect result.exit_code == 2 and result.stdout == "" and result.stderr.contains("--changes")
    expect read_file("room.json") == empty_room

    expect run_command("room.json --changes late.json --save room.json")
      == CommandResult { stdout: late_plan }
  })
}

test "no option may be given twice, however it's written and wherever it comes" with scenarios {
  with_two_deliveries(() => {
    (option, value) =
      each(("--changes", "late.json"), ("--save", "next.json"), ("--max-moves", "1"))
    again = "{option}{each(" ", "=")}{value}"
    once = "room.json --changes friday.json --save room.json --max-moves 1"
    result = run_command(each("{again} {once}", "{once} {again}"))
    expect result.exit_code == 2 and result.stdout == "" and result.stderr.contains(option)
    expect read_file("room.json") == empty_room and read_file("next.json") is none
  })
}
