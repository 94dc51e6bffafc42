// The room is saved, and carried from one run to the next.
import server/scenarios {
  CommandResult, check_all_or_nothing, check_concurrent, read_file, run_command, set_disk_fault,
  start_command, write_file,
}
import ./running { refused, small_changes, small_day, small_plan, with_tool }

test "a saved day is planned from where the last plan left off" with scenarios {
  with_tool(files: [("day.json", small_day)], () => {
    expect run_command("day.json --save next.json") == CommandResult { stdout: small_plan }
    expect read_file("day.json") == small_day
    expect run_command("next.json").stdout
      .starts_with("Plan for 2027-01-07: 0 to move (limit 10, 1 made earlier), 0 to put away,")

    expect run_command("--max-moves 1 --save day.json", input: small_day).exit_code == 0
    expect read_file("day.json") == read_file("next.json")
  })
}

test "nothing is saved unless the whole plan is printed" with scenarios {
  with_tool(files: [("day.json", small_day)], () => {
    write_file("changes.json", small_changes.replace("P3", "P9"))
    expect run_command("day.json --changes changes.json --save day.json").exit_code == 1

    process = start_command("day.json --save day.json")
    process.close_output()
    expect process.wait_for_exit(1m) == 141
    expect read_file("day.json") == small_day
  })
}

test "a save that fails is reported after the plan" with scenarios {
  with_tool(files: [("day.json", small_day)], () => {
    expect run_command("day.json --save x/day.json") == CommandResult {
      exit_code: 3,
      stdout: small_plan,
      stderr: "package-room: saving failed: \"x/day.json\": no such file or folder\n",
    }

    set_disk_fault(:full)
    expect run_command("day.json --save day.json").exit_code == 3
    expect read_file("day.json") == small_day
  })
}

test "a crash, a power cut or a bad disk leaves the old day or the new one" with scenarios {
  with_tool(
    files: [("day.json", small_day)],
    () => check_all_or_nothing("day.json --save day.json"),
  )
}

test "two runs at once never lose each other's changes" with scenarios {
  with_tool(files: [("day.json", small_day)], () => {
    write_file("first.json", small_changes)
    write_file("second.json", `{"date": "2027-01-08", "collected": ["P2"]}`)
    check_concurrent(
      "day.json --changes first.json --save day.json",
      "day.json --changes second.json --save day.json",
      busy: ["changed"],
    )
  })
}

const room = """
  \{
    "date": "2027-01-06",
    "max_moves": 2,
    "compartments": [
      \{"id": "L1", "kind": "locker", "size": "40x45x30", "door_height": 170},
      \{"id": "L2", "kind": "locker", "size": "40x45x30", "door_height": 140},
      \{"id": "L3", "kind": "locker", "size": "40x45x30", "door_height": 90},
      \{"id": "Fridge", "kind": "fridge", "size": "30x40x30", "door_height": 100}
    ],
    "households": [
      \{"id": "1A", "reach": 120}, \{"id": "2B"}, \{"id": "3C"}, \{"id": "4D"}, \{"id": "5E"}
    ],
    "parcels": [
      \{"id": "boots", "household": "4D", "size": "35x25x15", "arrived": "2026-12-31",
       "location": "L1"},
      \{"id": "books", "household": "2B", "size": "30x22x12", "arrived": "2027-01-05",
       "location": "L2"},
      \{"id": "lamp", "household": "3C", "size": "28x26x24", "arrived": "2027-01-06",
       "location": "L3", "value": 19.99}
    ]
  }
  """

const noon = """
  \{
    "date": "2027-01-07",
    "collected": ["books"],
    "arrivals": [
      \{"id": "skis", "household": "2B", "size": "180x20x12", "value": 400},
      \{"id": "toaster", "household": "5E", "size": "30x20x18", "location": "L2", "value": 30}
    ]
  }
  """

const noon_plan = """
  Plan for 2027-01-07: 1 to move (limit 2), 0 to put away, 1 unplaced

  MOVE (take all of these out first)
    parcel  for  place            WxDxH     note
    boots   4D   L1 -> back room  35x25x15  uncollected for 7 days

  UNPLACED (keep at the desk)
    parcel  for  place  WxDxH      note
    skis    2B   desk   180x20x12  no locker or shelf can hold it

  STAYING
    parcel   for  place  WxDxH     note
    toaster  5E   L2     20x30x18
    lamp     3C   L3     26x28x24

  PICKUP NOTICES
  To 2B: You have 1 parcel.
    skis: at the desk.

  To 5E: You have 1 parcel.
    toaster: in L2.

  To 4D: You have 1 parcel.
    boots: now in the back room. It was in L1. It has waited 7 days. Ask at the desk.

  """

const three = """
  \{
    "date": "2027-01-07",
    "arrivals": [
      \{"id": "kettle", "household": "1A", "size": "28x26x24", "value": 35}
    ]
  }
  """

const three_plan = """
  Plan for 2027-01-07: 1 to move (limit 2, 1 made earlier), 1 to put away, 1 unplaced

  MOVE (take all of these out first)
    parcel  for  place     WxDxH     note
    lamp    3C   L3 -> L1  26x28x24

  PUT AWAY
    parcel  for  place  WxDxH     note
    kettle  1A   L3     26x28x24

  UNPLACED (keep at the desk)
    parcel  for  place  WxDxH      note
    skis    2B   desk   180x20x12  no locker or shelf can hold it

  STAYING
    parcel   for  place      WxDxH     note
    toaster  5E   L2         20x30x18
    boots    4D   back room  35x25x15  uncollected for 7 days

  PICKUP NOTICES
  To 1A: You have 1 parcel.
    kettle: in L3.

  To 3C: You have 1 parcel.
    lamp: now in L1. It was in L3.

  """

const five = """
  \{
    "date": "2027-01-07",
    "collected": ["toaster"],
    "arrivals": [
      \{"id": "milk", "household": "5E", "size": "20x10x25", "chilled": true, "upright": true,
       "location": "L2"}
    ]
  }
  """

const five_plan = """
  Plan for 2027-01-07: 0 to move (limit 2, 2 made earlier), 0 to put away, 1 unplaced

  UNPLACED (keep at the desk)
    parcel  for  place  WxDxH      note
    skis    2B   desk   180x20x12  no locker or shelf can hold it

  STAYING
    parcel  for  place      WxDxH     note
    milk    5E   L2         10x20x25  NOT COLD: COLLECT NOW; this side up
    kettle  1A   L3         26x28x24
    lamp    3C   L1         26x28x24
    boots   4D   back room  35x25x15  uncollected for 7 days

  PICKUP NOTICES
  To 5E: COLLECT NOW, chilled goods aren't cold. You have 1 parcel.
    milk: in L2. It's chilled and not in a fridge.

  """

const saturday = `{"date": "2027-01-09", "collected": ["kettle"]}`

const saturday_plan = """
  Plan for 2027-01-09: 1 to move (limit 2), 0 to put away, 1 unplaced

  MOVE (take all of these out first)
    parcel  for  place         WxDxH     note
    milk    5E   L2 -> Fridge  10x20x25  this side up

  UNPLACED (keep at the desk)
    parcel  for  place  WxDxH      note
    skis    2B   desk   180x20x12  no locker or shelf can hold it

  STAYING
    parcel  for  place      WxDxH     note
    lamp    3C   L1         26x28x24
    boots   4D   back room  35x25x15  uncollected for 9 days

  PICKUP NOTICES
  To 5E: You have 1 parcel.
    milk: now in Fridge. It was in L2.

  """

const sunday = `{"date": "2027-01-10"}`

const sunday_plan = """
  Plan for 2027-01-10: 0 to move (limit 2), 0 to put away, 1 unplaced

  UNPLACED (keep at the desk)
    parcel  for  place  WxDxH      note
    skis    2B   desk   180x20x12  no locker or shelf can hold it

  STAYING
    parcel  for  place      WxDxH     note
    milk    5E   Fridge     10x20x25  this side up
    lamp    3C   L1         26x28x24
    boots   4D   back room  35x25x15  uncollected for 10 days

  PICKUP NOTICES
  To 2B: You have 1 parcel.
    skis: at the desk.

  To 4D: You have 1 parcel.
    boots: in the back room. It has waited 10 days. Ask at the desk.

  """

fn carry_on(changes: Str) -> CommandResult {
  write_file("changes.json", changes)
  run_command("room.json --changes changes.json --save room.json")
}

test "the room is carried from Thursday noon to Sunday" with scenarios {
  with_tool(files: [("room.json", room)], () => {
    expect carry_on(noon) == CommandResult { stdout: noon_plan }
    expect carry_on(three) == CommandResult { stdout: three_plan }
    expect carry_on(five) == CommandResult { stdout: five_plan }

    saved = read_file("room.json")
    expect carry_on(three) == refused("the id kettle is used twice")
    expect read_file("room.json") == saved

    expect carry_on(saturday) == CommandResult { stdout: saturday_plan }
    expect carry_on(sunday) == CommandResult { stdout: sunday_plan }
  })
}

test "a mistyped id among those collected is named" with scenarios {
  with_tool(files: [("room.json", room)], () => {
    write_file("noon.json", `{"date": "2027-01-07", "collected": ["books", "lamb"]}`)
    expect run_command("room.json --changes noon.json")
      == refused("parcel lamb is collected, but isn't among the day's parcels")
  })
}
