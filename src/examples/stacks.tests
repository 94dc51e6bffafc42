// A household's parcels share a locker where they fit.
import server/scenarios
import ../day { Compartment }
import ../samples { broken, compartment, parcel }
import ./rooms { box, large, places, shelf, small }
import ./running { expect_plan }

test "a parcel joins its household's stack before it takes an empty locker" {
  parcels = [parcel("P0", "A", box, at: "large"), parcel("P1", "A", box)]
  expect places([small(), large()], copy parcels) == "large large"
}

test "a household's arrivals share a large locker, and leave the small one for a neighbor" {
  parcels = [
    parcel("P0", "A", box, value: 2),
    parcel("P1", "A", box, value: 1),
    parcel("P2", "B", box),
  ]
  expect places([small(), large()], copy parcels) == "large large small"
}

test "a stack doesn't take the large locker from a parcel that outranks part of it" {
  parcels = [
    parcel("P0", "A", box, value: 2),
    parcel("P1", "A", box),
    parcel("P2", "B", "30x30x60", value: 1),
  ]
  expect places([small(), large()], copy parcels) == "small desk large"
}

test "neither a move nor a low door is spent just to combine a stack" {
  stored = parcel("P0", "A", box, at: "small")
  expect places([small(), large()], [stored, parcel("P1", "A", box)]) == "small large"

  room = [
    small(),
    Compartment { ..small(), id: "other" },
    Compartment { ..large(), door_height: 100 },
  ]
  expect places(copy room, [parcel("P0", "A", box), parcel("P1", "A", box)]) == "small other"
}

test "a household's two lockers are merged when a neighbor needs one" {
  stored = [parcel("P0", "A", box, at: "small"), parcel("P1", "A", box, at: "large")]
  expect places([small(), large()], copy stored) == "small large"
  expect places([small(), large()], stored + [parcel("P2", "B", box)]) == "large large small"
}

test "stacks that were placed apart are merged, and the locker goes to the parcel that made way" {
  parcels = [
    parcel("books", "A", box, at: "large"),
    parcel("laptop", "B", box, value: 900),
    parcel("printer", "B", "30x30x40", value: 100),
  ]
  expect places([small(), large(), shelf()], copy parcels) == "small large large"
}

test "parcels that have to move are stacked, with arrivals too, as far as the moves allow" {
  room = [
    broken(Compartment { ..large(), id: "old" }),
    small(),
    Compartment { ..small(), id: "other" },
    large(),
  ]
  stack = [parcel("P0", "A", box, at: "old"), parcel("P1", "A", box, at: "old")]
  expect places(copy room, copy stack, max_moves: 2) == "large large"
  expect places(copy room, copy stack, max_moves: 1) == "small old"
  expect places(copy room, [stack[0], parcel("P1", "A", box)], max_moves: 1) == "large large"
}

test "a stack that makes way for a resident stays together" {
  room = [
    compartment("low", :locker, "30x30x40", door: 100),
    small(),
    Compartment { ..small(), id: "other" },
    large(),
  ]
  parcels = [
    parcel("P0", "A", box, at: "low"),
    parcel("P1", "A", box, at: "low"),
    parcel("P2", "W", box),
    parcel("P3", "B", box),
    parcel("P4", "C", box),
  ]
  expect places(copy room, copy parcels) == "large large low small other"
}

const broken_stack = """
  \{
    "date": "2027-01-07",
    "compartments": [
      \{"id": "L1", "kind": "locker", "size": "30x30x40", "door_height": 150,
       "out_of_order": true},
      \{"id": "L2", "kind": "locker", "size": "30x30x20", "door_height": 150},
      \{"id": "L3", "kind": "locker", "size": "30x30x20", "door_height": 150},
      \{"id": "L4", "kind": "locker", "size": "30x30x40", "door_height": 150}
    ],
    "households": [\{"id": "A"}, \{"id": "B"}, \{"id": "C"}],
    "parcels": [
      \{"id": "boots", "household": "A", "size": "30x30x20", "arrived": "2027-01-06",
       "location": "L1"},
      \{"id": "books", "household": "A", "size": "30x30x20", "arrived": "2027-01-06",
       "location": "L1"},
      \{"id": "lamp", "household": "B", "size": "30x30x20", "arrived": "2027-01-07"},
      \{"id": "toys", "household": "C", "size": "30x30x20", "arrived": "2027-01-07"}
    ]
  }
  """

const broken_stack_plan = """
  Plan for 2027-01-07: 2 to move (limit 10), 2 to put away, 0 unplaced

  MOVE (take all of these out first)
    parcel  for  place     WxDxH     note
    boots   A    L1 -> L4  30x30x20  L1 is out of order
    books   A    L1 -> L4  30x30x20  L1 is out of order

  PUT AWAY
    parcel  for  place  WxDxH     note
    lamp    B    L2     30x30x20
    toys    C    L3     30x30x20

  PICKUP NOTICES
  To A: You have 2 parcels.
    boots: now in L4. It was in L1.
    books: now in L4. It was in L1.

  To B: You have 1 parcel.
    lamp: in L2.

  To C: You have 1 parcel.
    toys: in L3.

  """

test "a stack from a broken locker stays together, which leaves room for everyone" with scenarios {
  expect_plan(broken_stack, broken_stack_plan)
}

const high_stack = """
  \{
    "date": "2027-01-07",
    "compartments": [
      \{"id": "L1", "kind": "locker", "size": "30x30x40", "door_height": 170},
      \{"id": "L2", "kind": "locker", "size": "30x30x20", "door_height": 90},
      \{"id": "L3", "kind": "locker", "size": "30x30x20", "door_height": 90},
      \{"id": "L4", "kind": "locker", "size": "30x30x40", "door_height": 90}
    ],
    "households": [\{"id": "A", "reach": 120}],
    "parcels": [
      \{"id": "boots", "household": "A", "size": "30x30x20", "arrived": "2027-01-06",
       "location": "L1"},
      \{"id": "books", "household": "A", "size": "30x30x20", "arrived": "2027-01-06",
       "location": "L1"}
    ]
  }
  """

const high_stack_plan = """
  Plan for 2027-01-07: 2 to move (limit 10), 0 to put away, 0 unplaced

  MOVE (take all of these out first)
    parcel  for  place     WxDxH     note
    boots   A    L1 -> L4  30x30x20
    books   A    L1 -> L4  30x30x20

  PICKUP NOTICES
  To A: You have 2 parcels.
    boots: now in L4. It was in L1.
    books: now in L4. It was in L1.

  """

test "a stack from a locker that's out of reach stays together" with scenarios {
  expect_plan(high_stack, high_stack_plan)
}
