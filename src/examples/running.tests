// Runs the real main on a simulated machine, and has a small day to give it.
import server/scenarios { CommandResult, run_command }
import ../main

pub fn with_tool(files: [(Str, [u8])] = [], scene: fn()) {
  scenarios.run(main.main, autostart: false, files: files, scene)
}

// Gives the command a day on standard input, and expects all that it prints.
pub fn expect_plan(day: Str, plan: Str) {
  with_tool(() => {
    expect run_command("", input: day) == CommandResult { stdout: plan }
  })
}

pub fn refused(message: Str) -> CommandResult {
  CommandResult { exit_code: 1, stderr: "package-room: {message}\n" }
}

pub const small_day = """
  \{
    "date": "2027-01-07",
    "compartments": [
      \{"id": "L1", "kind": "locker", "size": "40x40x40", "door_height": 160},
      \{"id": "L2", "kind": "locker", "size": "40x40x40", "door_height": 80},
      \{"id": "S1", "kind": "shelf", "size": "30x40x40", "door_height": 140}
    ],
    "households": [\{"id": "1A", "reach": 120}, \{"id": "2B"}],
    "parcels": [
      \{"id": "P1", "household": "1A", "size": "30x20x10", "arrived": "2027-01-06", "location": "L1"},
      \{"id": "P2", "household": "2B", "size": "30x30x30", "arrived": "2027-01-06", "location": "S1"},
      \{"id": "P3", "household": "2B", "size": "10x20x30", "arrived": "2027-01-07", "upright": true},
      \{"id": "P4", "household": "2B", "size": "20x20x20", "arrived": "2027-01-07", "chilled": true}
    ]
  }
  """

pub const small_plan = """
  Plan for 2027-01-07: 1 to move (limit 10), 1 to put away, 1 unplaced

  MOVE (take all of these out first)
    parcel  for  place     WxDxH     note
    P1      1A   L1 -> L2  20x30x10

  PUT AWAY
    parcel  for  place  WxDxH     note
    P3      2B   L1     10x20x30  this side up

  UNPLACED (keep at the desk)
    parcel  for  place  WxDxH     note
    P4      2B   desk   20x20x20  NOT COLD: COLLECT NOW; no fridge can hold it

  STAYING
    parcel  for  place  WxDxH     note
    P2      2B   S1     30x30x30

  PICKUP NOTICES
  To 2B: COLLECT NOW, chilled goods aren't cold. You have 3 parcels.
    P4: at the desk. It's chilled and not in a fridge.
    P2: in S1.
    P3: in L1.

  To 1A: You have 1 parcel.
    P1: now in L2. It was in L1.

  """

pub const small_changes = """
  \{
    "date": "2027-01-08",
    "collected": ["P1", "P3", "P4"],
    "arrivals": [\{"id": "P5", "household": "1A", "size": "9x9x9", "location": "L2"}]
  }
  """
