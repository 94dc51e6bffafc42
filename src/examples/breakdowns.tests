// A compartment that's out of order is given nothing, and is emptied for the repair.
import server/scenarios { CommandResult, run_command, write_file }
import ../day { Parcel }
import ../samples { broken, compartment, parcel }
import ./rooms { box, fridge, large, low, places, shelf, small }
import ./running { expect_plan, small_day, with_tool }

test "nothing is put in a compartment that's out of order, even if a parcel has to wait" {
  parcels = [parcel("P0", "A", box), parcel("P1", "B", box), parcel("P2", "C", box, chilled: true)]
  expect places([broken(small()), large(), broken(shelf()), broken(fridge())], copy parcels)
    == "large desk desk"
}

test "a parcel can't make way by going to a compartment that's out of order" {
  parcels = [parcel("P0", "A", box, at: "low"), parcel("P1", "W", box)]
  expect places([broken(small()), low()], copy parcels) == "low desk"
}

test "a compartment that's out of order is emptied, by rank and the usual preferences" {
  parcels = [
    parcel("P0", "A", box, at: "large", value: 1),
    parcel("P1", "A", box, at: "large", value: 2),
    parcel("P2", "A", box, at: "large", age: 7),
  ]
  expect places([broken(large()), shelf(), small()], copy parcels) == "shelf small back"
  expect places([broken(shelf()), small()], [parcel("P0", "A", box, at: "shelf")]) == "small"
  expect places([broken(fridge()), shelf()], [parcel("P0", "A", box, at: "fridge")]) == "shelf"
}

test "a parcel stays in a compartment that's out of order if it has no place or no move" {
  parcels = [parcel("P0", "A", box, at: "large"), parcel("P1", "A", box, at: "large", value: 1)]
  room = [broken(large()), small(), shelf()]
  expect places(copy room, copy parcels, max_moves: 1) == "large small"
  expect places(copy room, copy parcels, max_moves: 0) == "large large"
  expect places([broken(large()), small()], copy parcels) == "large small"
  expect places(copy room, [parcel("P0", "W", box, at: "large")]) == "large"
}

test "the last place goes by rank to an arrival or to a parcel that has to leave" {
  leaving = parcel("P0", "A", box, at: "large", value: 5)
  room = [broken(large()), small()]
  expect places(copy room, [leaving, parcel("P1", "B", box, value: 1)]) == "small desk"
  expect places(copy room, [leaving, parcel("P1", "B", box, value: 9)]) == "large small"
}

test "a household's stack isn't added to while it's in a locker that's out of order" {
  parcels = [parcel("P0", "A", box, at: "large"), parcel("P1", "A", box)]
  expect places([broken(large())], copy parcels) == "large desk"
}

test "a stale box gets a move no sooner for being in a compartment that's out of order" {
  stale = parcel("P0", "A", box, at: "large", age: 7)
  room = [broken(large()), small(), shelf()]
  expect places(copy room, [stale, parcel("P1", "A", box, at: "large")], max_moves: 1)
    == "large small"
  expect places(copy room, [stale, parcel("P1", "B", box, at: "small", age: 8)], max_moves: 1)
    == "large back"
}

test "a parcel that has to leave gets a locker that opens up before a lesser arrival does" {
  room = [
    compartment("shelf", :shelf, "4x3x6"),
    broken(compartment("broken", :shelf, "4x3x6")),
    compartment("low", :locker, "6x3x3", door: 90),
    compartment("high", :locker, "6x6x4"),
    compartment("narrow", :locker, "3x6x3", door: 90),
  ]
  parcels = [
    parcel("P0", "B", "3x3x4", at: "narrow", value: 9),
    parcel("P1", "A", "1x3x4", at: "broken", value: 18),
    Parcel { ..parcel("P2", "B", "1x4x3", value: 11), is_upright: true },
    parcel("P3", "X", "3x3x3", value: 10),
    parcel("P4", "W", "3x4x1", value: 9),
  ]
  expect places(copy room, copy parcels) == "shelf high desk low narrow"
}

const arrivals = """
  \{
    "date": "2027-01-07",
    "compartments": [
      \{"id": "L1", "kind": "locker", "size": "40x45x30", "door_height": 150,
       "out_of_order": true},
      \{"id": "L2", "kind": "locker", "size": "40x45x60", "door_height": 150},
      \{"id": "Shelf", "kind": "shelf", "size": "60x40x40", "door_height": 150}
    ],
    "households": [\{"id": "2B"}, \{"id": "3C"}, \{"id": "4D"}, \{"id": "5E"}],
    "parcels": [
      \{"id": "books", "household": "2B", "size": "20x20x20", "arrived": "2027-01-07",
       "value": 90},
      \{"id": "lamp", "household": "5E", "size": "38x38x38", "arrived": "2027-01-07", "value": 50},
      \{"id": "kettle", "household": "4D", "size": "25x25x25", "arrived": "2027-01-07",
       "value": 35}
    ]
  }
  """

const arrivals_plan = """
  Plan for 2027-01-07: 0 to move (limit 10), 2 to put away, 1 unplaced

  PUT AWAY
    parcel  for  place  WxDxH     note
    books   2B   L2     20x20x20
    lamp    5E   Shelf  38x38x38

  UNPLACED (keep at the desk)
    parcel  for  place  WxDxH     note
    kettle  4D   desk   25x25x25  no room

  PICKUP NOTICES
  To 2B: You have 1 parcel.
    books: in L2.

  To 5E: You have 1 parcel.
    lamp: in Shelf.

  To 4D: You have 1 parcel.
    kettle: at the desk.

  """

const repaired_plan = """
  Plan for 2027-01-07: 0 to move (limit 10), 3 to put away, 0 unplaced

  PUT AWAY
    parcel  for  place  WxDxH     note
    books   2B   L1     20x20x20
    lamp    5E   L2     38x38x38
    kettle  4D   Shelf  25x25x25

  PICKUP NOTICES
  To 2B: You have 1 parcel.
    books: in L1.

  To 5E: You have 1 parcel.
    lamp: in L2.

  To 4D: You have 1 parcel.
    kettle: in Shelf.

  """

test "a locker is given out only while it's in order" with scenarios {
  with_tool(() => {
    expect run_command("", input: arrivals) == CommandResult { stdout: arrivals_plan }
    expect run_command("", input: arrivals.replace("true", "false"))
      == CommandResult { stdout: repaired_plan }
  })
}

test "a mark that isn't true or false is refused" with scenarios {
  with_tool(() => {
    result = run_command("", input: arrivals.replace("true", `"yes"`))
    expect result.exit_code == 1 and result.stdout == "" and result.stderr.contains("out_of_order")
  })
}

const stack_to_clear = """
  \{
    "date": "2027-01-07",
    "compartments": [
      \{"id": "L1", "kind": "locker", "size": "40x45x30", "door_height": 150,
       "out_of_order": true},
      \{"id": "L2", "kind": "locker", "size": "40x45x60", "door_height": 150},
      \{"id": "Shelf", "kind": "shelf", "size": "60x40x40", "door_height": 150}
    ],
    "households": [\{"id": "2B"}, \{"id": "3C"}, \{"id": "4D"}, \{"id": "5E"}],
    "parcels": [
      \{"id": "mug", "household": "3C", "size": "10x10x10", "arrived": "2027-01-06",
       "value": 15, "location": "L1", "told": "2027-01-06"},
      \{"id": "vase", "household": "3C", "size": "15x15x15", "arrived": "2027-01-06",
       "value": 80, "upright": true, "location": "L1", "told": "2027-01-06"}
    ]
  }
  """

const thursday_plan = """
  Plan for 2027-01-07: 2 to move (limit 10), 0 to put away, 0 unplaced

  MOVE (take all of these out first)
    parcel  for  place     WxDxH     note
    vase    3C   L1 -> L2  15x15x15  this side up; L1 is out of order
    mug     3C   L1 -> L2  10x10x10  L1 is out of order

  PICKUP NOTICES
  To 3C: You have 2 parcels.
    vase: now in L2. It was in L1.
    mug: now in L2. It was in L1.

  """

const friday = """
  \{
    "date": "2027-01-08",
    "arrivals": [
      \{"id": "toaster", "household": "3C", "size": "20x20x20", "value": 40, "location": "L1"},
      \{"id": "socks", "household": "2B", "size": "12x12x12", "value": 10}
    ]
  }
  """

const friday_plan = """
  Plan for 2027-01-08: 1 to move (limit 10), 1 to put away, 0 unplaced

  MOVE (take all of these out first)
    parcel   for  place     WxDxH     note
    toaster  3C   L1 -> L2  20x20x20  L1 is out of order

  PUT AWAY
    parcel  for  place  WxDxH     note
    socks   2B   Shelf  12x12x12

  STAYING
    parcel  for  place  WxDxH     note
    vase    3C   L2     15x15x15  this side up
    mug     3C   L2     10x10x10

  PICKUP NOTICES
  To 3C: You have 3 parcels.
    vase: in L2.
    toaster: now in L2. It was in L1.
    mug: in L2.

  To 2B: You have 1 parcel.
    socks: in Shelf.

  """

test "a locker is emptied, and again the next day when a courier has used it" with scenarios {
  with_tool(() => {
    write_file("room.json", stack_to_clear)
    write_file("friday.json", friday)
    expect run_command("room.json --save room.json") == CommandResult { stdout: thursday_plan }
    expect run_command("room.json --changes friday.json --save room.json")
      == CommandResult { stdout: friday_plan }
  })
}

const lockers = """
  \{
    "date": "2027-01-07",
    "compartments": [
      \{"id": "L1", "kind": "locker", "size": "40x45x30", "door_height": 150,
       "out_of_order": true},
      \{"id": "L2", "kind": "locker", "size": "40x45x60", "door_height": 150,
       "out_of_order": true},
      \{"id": "Shelf", "kind": "shelf", "size": "60x40x40", "door_height": 150}
    ],
    "households": [\{"id": "2B"}, \{"id": "3C"}, \{"id": "4D"}, \{"id": "5E"}],
    "parcels": [
      \{"id": "boots", "household": "4D", "size": "25x25x25", "arrived": "2026-12-22",
       "location": "L1"},
      \{"id": "books", "household": "2B", "size": "20x20x20", "arrived": "2027-01-05",
       "value": 30, "location": "L2"}
    ]
  }
  """

const lockers_plan = """
  Plan for 2027-01-07: 2 to move (limit 10), 0 to put away, 0 unplaced

  MOVE (take all of these out first)
    parcel  for  place            WxDxH     note
    books   2B   L2 -> Shelf      20x20x20  L2 is out of order
    boots   4D   L1 -> back room  25x25x25  uncollected for 16 days; L1 is out of order

  PICKUP NOTICES
  To 2B: You have 1 parcel.
    books: now in Shelf. It was in L2.

  To 4D: You have 1 parcel.
    boots: now in the back room. It was in L1. It has waited 16 days. Ask at the desk.

  """

test "parcels leave broken lockers for a shelf and for the back room" with scenarios {
  expect_plan(lockers, lockers_plan)
}

const fridges = """
  \{
    "date": "2027-01-07",
    "compartments": [
      \{"id": "F1", "kind": "fridge", "size": "50x40x30", "door_height": 150,
       "out_of_order": true},
      \{"id": "F2", "kind": "fridge", "size": "30x20x20", "door_height": 150}
    ],
    "households": [\{"id": "2B"}, \{"id": "3C"}, \{"id": "4D"}, \{"id": "5E"}],
    "parcels": [
      \{"id": "cheese", "household": "2B", "size": "15x15x15", "arrived": "2027-01-06",
       "chilled": true, "value": 20, "location": "F1"},
      \{"id": "steaks", "household": "5E", "size": "25x25x25", "arrived": "2027-01-07",
       "chilled": true, "value": 90}
    ]
  }
  """

const fridges_plan = """
  Plan for 2027-01-07: 1 to move (limit 10), 0 to put away, 1 unplaced

  MOVE (take all of these out first)
    parcel  for  place     WxDxH     note
    cheese  2B   F1 -> F2  15x15x15  F1 is out of order

  UNPLACED (keep at the desk)
    parcel  for  place  WxDxH     note
    steaks  5E   desk   25x25x25  NOT COLD: COLLECT NOW; no fridge can hold it

  PICKUP NOTICES
  To 5E: COLLECT NOW, chilled goods aren't cold. You have 1 parcel.
    steaks: at the desk. It's chilled and not in a fridge.

  To 2B: You have 1 parcel.
    cheese: now in F2. It was in F1.

  """

test "chilled goods leave a broken fridge, which doesn't count for an arrival" with scenarios {
  expect_plan(fridges, fridges_plan)
}

const stuck = """
  \{
    "date": "2027-01-07",
    "compartments": [
      \{"id": "L1", "kind": "locker", "size": "30x30x30", "door_height": 150,
       "out_of_order": true},
      \{"id": "L2", "kind": "locker", "size": "30x30x30", "door_height": 150}
    ],
    "households": [\{"id": "A"}, \{"id": "B"}, \{"id": "C"}],
    "parcels": [
      \{"id": "books", "household": "A", "size": "20x20x20", "arrived": "2027-01-06", "value": 30,
       "location": "L1", "told": "2027-01-06"},
      \{"id": "lamp", "household": "B", "size": "20x20x20", "arrived": "2027-01-06", "value": 50,
       "location": "L2", "told": "2027-01-06"}
    ]
  }
  """

const stuck_plan = """
  Plan for 2027-01-07: 0 to move (limit 10), 0 to put away, 0 unplaced

  STAYING
    parcel  for  place  WxDxH     note
    lamp    B    L2     20x20x20
    books   A    L1     20x20x20  L1 is out of order

  PICKUP NOTICES
  To A: You have 1 parcel.
    books: in L1. L1 is out of order, so ask at the desk.

  """

test "a household is told that its parcel stays in a broken locker" with scenarios {
  expect_plan(stuck, stuck_plan)
}

const no_moves = """
  \{
    "date": "2027-01-07",
    "compartments": [
      \{"id": "L1", "kind": "locker", "size": "30x30x30", "door_height": 150,
       "out_of_order": true},
      \{"id": "Fridge", "kind": "fridge", "size": "40x30x30", "door_height": 150,
       "out_of_order": true}
    ],
    "households": [\{"id": "A", "reach": 120}, \{"id": "B"}],
    "parcels": [
      \{"id": "boots", "household": "A", "size": "20x20x20", "arrived": "2026-12-28",
       "location": "L1", "told": "2027-01-06"},
      \{"id": "milk", "household": "B", "size": "10x10x10", "arrived": "2027-01-06",
       "chilled": true, "location": "Fridge", "told": "2027-01-06"}
    ],
    "max_moves": 0
  }
  """

const no_moves_plan = """
  Plan for 2027-01-07: 0 to move (limit 0), 0 to put away, 0 unplaced

  STAYING
    parcel  for  place   WxDxH     note
    milk    B    Fridge  10x10x10  NOT COLD: COLLECT NOW; Fridge is out of order
    boots   A    L1      20x20x20  OUT OF REACH; uncollected for 10 days; L1 is out of order

  PICKUP NOTICES
  To B: COLLECT NOW, chilled goods aren't cold. You have 1 parcel.
    milk: in Fridge. It's chilled and not in a fridge that works. Fridge is out of order, so ask at the desk.

  To A: You have 1 parcel.
    boots: in L1. It has waited 10 days. L1 is out of order, so ask at the desk.

  """

test "the breakdown comes last in a parcel's line, in place of a high door" with scenarios {
  expect_plan(no_moves, no_moves_plan)
}

test "a parcel that's left in a compartment that's out of order has the note" with scenarios {
  with_tool(() => {
    marked = small_day.replace("160", `160, "out_of_order": true`)
    expect run_command("--max-moves 0", input: marked).stdout
      .contains("P1      1A   L1     20x30x10  OUT OF REACH; L1 is out of order\n")
  })
}
