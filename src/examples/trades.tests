// Parcels change places with each other, when neither has anywhere else to go.
import server/scenarios
import ../samples { parcel }
import ./rooms { box, fridge, large, low, places, shelf, small }
import ./running { expect_plan }

test "a parcel that's out of reach trades lockers with a neighbor's" {
  parcels = [parcel("P0", "W", box, at: "small"), parcel("P1", "A", box, at: "low")]
  expect places([small(), low()], copy parcels, max_moves: 2) == "low small"
  expect places([small(), low()], copy parcels, max_moves: 1) == "small low"
}

test "chilled goods on a shelf trade places with dry goods in the fridge" {
  parcels = [
    parcel("P0", "A", box, at: "shelf", chilled: true),
    parcel("P1", "B", box, at: "fridge"),
  ]
  expect places([shelf(), fridge()], copy parcels) == "fridge shelf"
}

test "a whole stack that's out of reach trades lockers, and its stale box goes to the back room" {
  parcels = [
    parcel("P0", "W", "30x30x10", at: "large"),
    parcel("P1", "W", "30x30x10", at: "large"),
    parcel("P2", "W", box, at: "large", age: 7),
    parcel("P3", "A", box, at: "low"),
  ]
  expect places([large(), low()], copy parcels, max_moves: 4) == "low low back large"
}

test "a stack trades lockers with a neighbor's parcel, to have room for one more" {
  arrivals = [
    parcel("P0", "A", box, value: 3),
    parcel("P1", "B", box, value: 2),
    parcel("P2", "A", box, value: 1),
  ]
  expect places([small(), large()], copy arrivals, max_moves: 0) == "large small large"

  parcels = [
    parcel("P0", "A", box, at: "small"),
    parcel("P1", "B", box, at: "large"),
    parcel("P2", "A", box),
  ]
  expect places([small(), large()], copy parcels, max_moves: 2) == "large small large"
  expect places([small(), large()], copy parcels, max_moves: 1) == "small large desk"
}

const wrong_lockers = """
  \{
    "date": "2027-01-07",
    "compartments": [
      \{"id": "L1", "kind": "locker", "size": "30x30x30", "door_height": 170},
      \{"id": "L2", "kind": "locker", "size": "30x30x30", "door_height": 90}
    ],
    "households": [\{"id": "A", "reach": 120}, \{"id": "B"}],
    "parcels": [
      \{"id": "books", "household": "A", "size": "20x20x10", "arrived": "2027-01-06",
       "location": "L1"},
      \{"id": "lamp", "household": "B", "size": "25x25x20", "arrived": "2027-01-06", "value": 50,
       "location": "L2"}
    ]
  }
  """

const wrong_lockers_plan = """
  Plan for 2027-01-07: 2 to move (limit 10), 0 to put away, 0 unplaced

  MOVE (take all of these out first)
    parcel  for  place     WxDxH     note
    books   A    L1 -> L2  20x20x10
    lamp    B    L2 -> L1  25x25x20

  PICKUP NOTICES
  To A: You have 1 parcel.
    books: now in L2. It was in L1.

  To B: You have 1 parcel.
    lamp: now in L1. It was in L2.

  """

test "both households hear of a trade of lockers, and both moves are listed" with scenarios {
  expect_plan(wrong_lockers, wrong_lockers_plan)
}

const one_low_locker = """
  \{
    "date": "2027-01-07",
    "compartments": [
      \{"id": "L1", "kind": "locker", "size": "30x30x60", "door_height": 170},
      \{"id": "L2", "kind": "locker", "size": "30x30x40", "door_height": 90},
      \{"id": "Shelf", "kind": "shelf", "size": "60x30x30", "door_height": 90}
    ],
    "households": [\{"id": "A", "reach": 120}, \{"id": "B", "reach": 120}, \{"id": "C", "reach": 120}],
    "parcels": [
      \{"id": "socks", "household": "A", "size": "30x30x20", "arrived": "2027-01-06", "value": 5,
       "location": "L2"},
      \{"id": "towels", "household": "B", "size": "30x30x40", "arrived": "2027-01-06",
       "value": 20, "location": "L1"},
      \{"id": "computer", "household": "C", "size": "30x30x40", "arrived": "2027-01-07",
       "value": 1200}
    ]
  }
  """

const one_low_locker_plan = """
  Plan for 2027-01-07: 2 to move (limit 10), 1 to put away, 0 unplaced

  MOVE (take all of these out first)
    parcel  for  place        WxDxH     note
    towels  B    L1 -> Shelf  40x30x30
    socks   A    L2 -> Shelf  20x30x30

  PUT AWAY
    parcel    for  place  WxDxH     note
    computer  C    L2     30x30x40

  PICKUP NOTICES
  To C: You have 1 parcel.
    computer: in L2.

  To B: You have 1 parcel.
    towels: now in Shelf. It was in L1.

  To A: You have 1 parcel.
    socks: now in Shelf. It was in L2.

  """

test "a computer trades its shelf for the locker that towels were sent to" with scenarios {
  expect_plan(one_low_locker, one_low_locker_plan)
}
