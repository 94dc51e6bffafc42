// Runs of the command in which parcels compete for room, as the owner wrote them out.
import server/scenarios
import ./examples/running { expect_plan }

const one_locker = """
  \{
    "date": "2027-01-07",
    "compartments": [
      \{"id": "L1", "kind": "locker", "size": "30x30x60", "door_height": 150,
       "out_of_order": true},
      \{"id": "L2", "kind": "locker", "size": "30x30x60", "door_height": 150},
      \{"id": "Shelf", "kind": "shelf", "size": "60x30x30", "door_height": 150}
    ],
    "households": [\{"id": "A"}, \{"id": "B"}, \{"id": "C"}],
    "parcels": [
      \{"id": "socks", "household": "A", "size": "30x30x20", "arrived": "2027-01-06", "value": 5,
       "location": "L2"},
      \{"id": "towels", "household": "B", "size": "30x30x40", "arrived": "2027-01-06",
       "value": 20, "location": "L1"},
      \{"id": "computer", "household": "C", "size": "30x30x40", "arrived": "2027-01-07",
       "value": 1200}
    ]
  }
  """

const one_locker_plan = """
  Plan for 2027-01-07: 2 to move (limit 10), 1 to put away, 0 unplaced

  MOVE (take all of these out first)
    parcel  for  place        WxDxH     note
    towels  B    L1 -> Shelf  40x30x30  L1 is out of order
    socks   A    L2 -> Shelf  20x30x30

  PUT AWAY
    parcel    for  place  WxDxH     note
    computer  C    L2     30x30x40

  PICKUP NOTICES
  To C: You have 1 parcel.
    computer: in L2.

  To B: You have 1 parcel.
    towels: now in Shelf. It was in L1.

  To A: You have 1 parcel.
    socks: now in Shelf. It was in L2.

  """

test "a computer gets the locker, and not the towels that leave a broken one" with scenarios {
  expect_plan(one_locker, one_locker_plan)
}

const broken_stack = """
  \{
    "date": "2027-01-07",
    "compartments": [
      \{"id": "L1", "kind": "locker", "size": "30x30x40", "door_height": 150,
       "out_of_order": true},
      \{"id": "L2", "kind": "locker", "size": "30x30x20", "door_height": 150},
      \{"id": "L3", "kind": "locker", "size": "30x30x20", "door_height": 150},
      \{"id": "L4", "kind": "locker", "size": "30x30x40", "door_height": 150}
    ],
    "households": [\{"id": "A"}, \{"id": "B"}, \{"id": "C"}],
    "parcels": [
      \{"id": "boots", "household": "A", "size": "30x30x20", "arrived": "2027-01-06",
       "location": "L1"},
      \{"id": "books", "household": "A", "size": "30x30x20", "arrived": "2027-01-06",
       "location": "L1"},
      \{"id": "lamp", "household": "B", "size": "30x30x20", "arrived": "2027-01-07"},
      \{"id": "toys", "household": "C", "size": "30x30x20", "arrived": "2027-01-07"}
    ]
  }
  """

const broken_stack_plan = """
  Plan for 2027-01-07: 2 to move (limit 10), 2 to put away, 0 unplaced

  MOVE (take all of these out first)
    parcel  for  place     WxDxH     note
    boots   A    L1 -> L4  30x30x20  L1 is out of order
    books   A    L1 -> L4  30x30x20  L1 is out of order

  PUT AWAY
    parcel  for  place  WxDxH     note
    lamp    B    L2     30x30x20
    toys    C    L3     30x30x20

  PICKUP NOTICES
  To A: You have 2 parcels.
    boots: now in L4. It was in L1.
    books: now in L4. It was in L1.

  To B: You have 1 parcel.
    lamp: in L2.

  To C: You have 1 parcel.
    toys: in L3.

  """

test "a stack from a broken locker stays together, which leaves room for everyone" with scenarios {
  expect_plan(broken_stack, broken_stack_plan)
}

const high_stack = """
  \{
    "date": "2027-01-07",
    "compartments": [
      \{"id": "L1", "kind": "locker", "size": "30x30x40", "door_height": 170},
      \{"id": "L2", "kind": "locker", "size": "30x30x20", "door_height": 90},
      \{"id": "L3", "kind": "locker", "size": "30x30x20", "door_height": 90},
      \{"id": "L4", "kind": "locker", "size": "30x30x40", "door_height": 90}
    ],
    "households": [\{"id": "A", "reach": 120}],
    "parcels": [
      \{"id": "boots", "household": "A", "size": "30x30x20", "arrived": "2027-01-06",
       "location": "L1"},
      \{"id": "books", "household": "A", "size": "30x30x20", "arrived": "2027-01-06",
       "location": "L1"}
    ]
  }
  """

const high_stack_plan = """
  Plan for 2027-01-07: 2 to move (limit 10), 0 to put away, 0 unplaced

  MOVE (take all of these out first)
    parcel  for  place     WxDxH     note
    boots   A    L1 -> L4  30x30x20
    books   A    L1 -> L4  30x30x20

  PICKUP NOTICES
  To A: You have 2 parcels.
    boots: now in L4. It was in L1.
    books: now in L4. It was in L1.

  """

test "a stack from a locker that's out of reach stays together" with scenarios {
  expect_plan(high_stack, high_stack_plan)
}

const high_fridge = """
  \{
    "date": "2027-01-07",
    "compartments": [
      \{"id": "Fridge", "kind": "fridge", "size": "40x30x30", "door_height": 150},
      \{"id": "Shelf", "kind": "shelf", "size": "20x30x30", "door_height": 90}
    ],
    "households": [\{"id": "A", "reach": 120}, \{"id": "B"}],
    "parcels": [
      \{"id": "books", "household": "A", "size": "30x30x20", "arrived": "2027-01-06", "value": 90,
       "location": "Fridge"},
      \{"id": "socks", "household": "B", "size": "30x30x20", "arrived": "2027-01-06", "value": 5,
       "location": "Fridge"},
      \{"id": "milk", "household": "B", "size": "30x30x20", "arrived": "2027-01-07",
       "chilled": true}
    ]
  }
  """

const high_fridge_plan = """
  Plan for 2027-01-07: 1 to move (limit 10), 1 to put away, 0 unplaced

  MOVE (take all of these out first)
    parcel  for  place            WxDxH     note
    books   A    Fridge -> Shelf  20x30x30

  PUT AWAY
    parcel  for  place   WxDxH     note
    milk    B    Fridge  20x30x30

  STAYING
    parcel  for  place   WxDxH     note
    socks   B    Fridge  20x30x30

  PICKUP NOTICES
  To B: You have 2 parcels.
    milk: in Fridge.
    socks: in Fridge.

  To A: You have 1 parcel.
    books: now in Shelf. It was in Fridge.

  """

test "the parcel that's out of reach leaves the fridge, and the other stays" with scenarios {
  expect_plan(high_fridge, high_fridge_plan)
}
