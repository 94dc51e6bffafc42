// Who gets a place, or a locker, when there isn't one for everybody.
import server/scenarios
import ../day { Compartment }
import ../samples { broken, compartment, parcel }
import ./rooms { box, fridge, large, low, places, shelf, small }
import ./running { expect_plan }

test "the most valuable parcel gets the locker, the next the shelf, and the last nothing" {
  parcels = [
    parcel("P0", "A", box, value: 5),
    parcel("P1", "B", box, value: 900),
    parcel("P2", "C", box, value: 50),
  ]
  expect places([shelf(), small()], copy parcels) == "desk small shelf"
}

test "chilled goods go in the fridge or stay at the desk, and nothing else goes in it" {
  milk = parcel("P0", "A", box, chilled: true)
  expect places([small(), fridge()], [milk, parcel("P1", "B", box, chilled: true)]) == "fridge desk"
  expect places([fridge()], [parcel("P0", "A", box)]) == "desk"
}

test "a stored parcel that's warm or out of reach is moved, if the limit allows" {
  parcels = [
    parcel("P0", "W", box, at: "small"),
    parcel("P1", "A", box, at: "shelf", chilled: true),
  ]
  room = [small(), low(), shelf(), fridge()]
  expect places(copy room, copy parcels) == "low fridge"
  expect places(copy room, copy parcels, max_moves: 1) == "small fridge"
  expect places(copy room, copy parcels, max_moves: 0) == "small shelf"
  expect places([fridge()], [parcel("P0", "A", box, at: "back room", chilled: true)]) == "fridge"
}

test "a cleared locker goes to the valuable parcel, and the shelf to the cheap one" {
  parcels = [
    parcel("P0", "A", box, at: "small", age: 7),
    parcel("P1", "B", box, value: 5),
    parcel("P2", "C", box, value: 900),
  ]
  expect places([small(), shelf()], copy parcels) == "back shelf small"
}

test "a parcel isn't put on an open shelf to give its locker to a lesser one" {
  tall = parcel("P1", "B", "30x30x60", value: 50)
  expect places([large(), shelf()], [parcel("P0", "A", box, value: 900), tall]) == "large desk"
  expect places([large(), shelf()], [parcel("P0", "A", box, value: 5), tall]) == "shelf large"
}

test "a chain of moves doesn't give a parcel's locker to a lesser one" {
  room = [
    compartment("locker", :locker, "6x6x3", door: 120),
    compartment("shelf", :shelf, "3x6x3", door: 90),
  ]
  parcels = [
    parcel("P0", "A", "1x3x2", at: "locker", value: 60),
    parcel("P1", "C", "2x3x2", at: "shelf", value: 35),
    parcel("P2", "X", "3x3x2"),
    parcel("P3", "A", "3x4x4", value: 100),
  ]
  expect places(copy room, copy parcels) == "shelf shelf desk locker"
}

test "a locker that opens up goes by rank, whatever the two parcels have to leave" {
  high = Compartment { ..large(), id: "high" }
  room = [
    compartment("low", :locker, "30x30x40", door: 90),
    compartment("shelf", :shelf, "60x30x30", door: 90),
    broken(Compartment { ..large(), id: "first" }),
    broken(Compartment { ..large(), id: "second" }),
    high,
    Compartment { ..high, id: "higher" },
  ]
  towels = parcel("towels", "W", "30x30x40", at: each(none, "first", "high"), value: 20)
  computer = parcel("computer", "X", "30x30x40", at: each(none, "second", "higher"), value: 1200)

  // The computer settles for the shelf, and then the socks make way for the towels.
  socks = parcel("socks", "W", box, at: "low", value: 5)
  expect places(copy room, [socks, towels, computer]) == "shelf shelf low"
}

const one_locker = """
  \{
    "date": "2027-01-07",
    "compartments": [
      \{"id": "L1", "kind": "locker", "size": "30x30x60", "door_height": 150,
       "out_of_order": true},
      \{"id": "L2", "kind": "locker", "size": "30x30x60", "door_height": 150},
      \{"id": "Shelf", "kind": "shelf", "size": "60x30x30", "door_height": 150}
    ],
    "households": [\{"id": "A"}, \{"id": "B"}, \{"id": "C"}],
    "parcels": [
      \{"id": "socks", "household": "A", "size": "30x30x20", "arrived": "2027-01-06", "value": 5,
       "location": "L2"},
      \{"id": "towels", "household": "B", "size": "30x30x40", "arrived": "2027-01-06",
       "value": 20, "location": "L1"},
      \{"id": "computer", "household": "C", "size": "30x30x40", "arrived": "2027-01-07",
       "value": 1200}
    ]
  }
  """

const one_locker_plan = """
  Plan for 2027-01-07: 2 to move (limit 10), 1 to put away, 0 unplaced

  MOVE (take all of these out first)
    parcel  for  place        WxDxH     note
    towels  B    L1 -> Shelf  40x30x30  L1 is out of order
    socks   A    L2 -> Shelf  20x30x30

  PUT AWAY
    parcel    for  place  WxDxH     note
    computer  C    L2     30x30x40

  PICKUP NOTICES
  To C: You have 1 parcel.
    computer: in L2.

  To B: You have 1 parcel.
    towels: now in Shelf. It was in L1.

  To A: You have 1 parcel.
    socks: now in Shelf. It was in L2.

  """

test "a computer gets the locker, and not the towels that leave a broken one" with scenarios {
  expect_plan(one_locker, one_locker_plan)
}
