// A move is called off because it has become needless, or for a better parcel's sake, or because
// another parcel moves in its stead.
import server/scenarios
import ../day { Compartment }
import ../samples { broken, compartment, parcel }
import ./rooms { box, fridge, large, low, low_shelf, places, small, wide_fridge }
import ./running { expect_plan }

test "a move is called off when another one has made enough room" {
  room = [compartment("fridge", :fridge, "40x30x30"), small(), low()]
  parcels = [
    parcel("P0", "A", box, at: "fridge"),
    parcel("P1", "W", box, at: "fridge"),
    parcel("P2", "B", box, chilled: true),
  ]
  expect places(copy room, copy parcels) == "fridge low fridge"
}

test "a move that has become needless is called off for a parcel that's waiting" {
  room = [
    compartment("low", :locker, "6x6x3", door: 90),
    compartment("shelf", :shelf, "4x3x4"),
    compartment("high", :locker, "6x3x3"),
  ]
  parcels = [
    parcel("P0", "A", "3x3x3", at: "high", age: 30),
    parcel("P1", "X", "3x3x4", at: "shelf"),
    parcel("P2", "C", "3x1x3", at: "shelf", age: 30),
    parcel("P3", "A", "1x3x4", at: "low"),
    parcel("P4", "B", "2x3x3"),
  ]
  expect places(copy room, copy parcels, max_moves: 3) == "back low shelf shelf high"
}

test "a parcel that's out of reach gets its move, though room opens up after a lesser one's turn" {
  room = [
    compartment("shelf", :shelf, "4x4x4", door: 120),
    compartment("high", :locker, "4x3x3"),
    compartment("low", :locker, "6x3x3", door: 90),
  ]
  parcels = [
    parcel("P0", "A", "2x1x2", at: "shelf", value: 13),
    parcel("P1", "X", "2x3x2", at: "high", value: 19),
    parcel("P2", "A", "1x4x1", at: "low", value: 18),
    parcel("P3", "B", "4x2x4", at: "shelf", age: 30),
    parcel("P4", "X", "1x3x4", at: "shelf", value: 14),
    parcel("P5", "W", "2x1x3", value: 11),
  ]
  expect places(copy room, copy parcels, max_moves: 3) == "shelf low high shelf low shelf"
}

test "chilled goods get the last move, though a chain that freed the fridge can't be called off" {
  room = [
    compartment("small", :locker, "9x9x9"),
    Compartment { ..low(), door_height: 90 },
    fridge(),
    compartment("shelf", :shelf, "60x30x30", door: 120),
  ]
  half = "30x30x10"
  parcels = [
    parcel("milk", "A", box, at: "shelf", chilled: true),
    parcel("P1", "X", half, at: "shelf", value: 3),
    parcel("P2", "W", box, at: "low", value: 2),
    parcel("P3", "X", half, at: "fridge", value: 1),
    parcel("stale", "B", "9x9x9", at: "small", age: 7),
    parcel("new", "C", "9x9x9"),
  ]
  expect places(copy room, copy parcels, max_moves: 4) == "fridge low shelf low small shelf"
}

test "an arrival gets the fridge that lesser goods were moved into after its turn" {
  room = [
    compartment("fridge", :fridge, "3x3x6", door: 90),
    compartment("locker", :locker, "6x6x6"),
    compartment("shelf", :shelf, "4x4x4", door: 120),
  ]
  parcels = [
    parcel("P0", "X", "3x3x3", value: 2, chilled: true),
    parcel("P1", "X", "1x3x3", at: "shelf", value: 1, chilled: true),
    parcel("P2", "B", "3x3x2", at: "shelf", chilled: true),
    parcel("P3", "B", "4x3x3", at: "fridge", value: 2),
    parcel("P4", "B", "2x3x3", value: 1),
    parcel("P5", "A", "3x1x3", at: "locker"),
  ]
  expect places(copy room, copy parcels) == "fridge shelf shelf locker locker shelf"
}

test "a parcel from a broken locker is sent back in time for a lesser one's move to be called off" {
  room = [
    compartment("full", :locker, "30x30x40", door: 90),
    broken(small()),
    compartment("shelf", :shelf, "40x30x30"),
    Compartment { ..low(), door_height: 90 },
  ]
  parcels = [
    parcel("P0", "W", box, value: 9),
    parcel("P1", "W", box, at: "shelf", value: 1),
    parcel("P2", "A", box, at: "low", value: 2),
    parcel("P3", "A", box, at: "small", value: 1),
    parcel("P4", "X", box, at: "shelf", value: 2),
    parcel("P5", "X", "30x30x10", at: "full", value: 5),
  ]
  expect places(copy room, copy parcels) == "low shelf shelf small full full"
}

test "a parcel that's out of reach makes the room, wherever the chilled goods start" {
  parcels = [
    parcel("books", "W", box, at: "fridge", value: 90),
    parcel("socks", "B", box, at: "fridge", value: 5),
    parcel("milk", "B", box, at: each(none, "shelf", "back room"), chilled: true),
  ]
  expect places([wide_fridge(), low_shelf()], copy parcels, max_moves: each(2, 10))
    == "shelf fridge fridge"
}

test "the one move goes to a parcel that's out of reach, if it makes as much room as another" {
  parcels = [
    parcel("books", "W", box, at: "fridge", value: 90),
    parcel("socks", "B", box, at: "fridge", value: 5, age: each(1, 7)),
    parcel("milk", "B", box, chilled: true),
  ]
  expect places([wide_fridge(), low_shelf(), small()], copy parcels, max_moves: 1)
    == "shelf fridge fridge"
}

test "chilled goods get the fridge that a parcel which is out of reach has to leave" {
  parcels = [
    parcel("books", "W", box, at: "second", value: 90),
    parcel("socks", "B", box, at: "fridge", value: 5),
    parcel("milk", "B", box, chilled: true),
  ]
  room = [fridge(), Compartment { ..fridge(), id: "second" }, low_shelf()]
  expect places(copy room, copy parcels) == "shelf fridge second"
}

test "a parcel that moves in another's stead isn't only offered the room that the other needs" {
  room = [
    compartment("fridge", :fridge, "20x30x30", door: 90),
    small(),
    Compartment { ..low(), door_height: 90 },
    Compartment { ..large(), door_height: 90 },
  ]
  parcels = [
    parcel("milk", "X", box, at: "large", chilled: true),
    parcel("books", "X", box, at: "small"),
    parcel("stale", "B", box, at: "low", age: 7),
    parcel("socks", "B", box, at: "fridge"),
  ]
  expect places(copy room, copy parcels, max_moves: 3) == "fridge large low small"
}

test "a parcel that goes back leaves room in the compartment that's out of reach, too" {
  room = [
    compartment("low", :shelf, "6x6x3", door: 90),
    compartment("fridge", :fridge, "3x4x6"),
    compartment("high", :shelf, "3x4x6"),
  ]
  parcels = [
    parcel("milk", "B", "3x3x3", chilled: true),
    parcel("P1", "X", "3x4x3", value: 9),
    parcel("P2", "X", "3x3x1", at: "high", value: 8),
    parcel("P3", "A", "2x4x3", at: "low", value: 2),
    parcel("P4", "B", "4x3x3", at: "fridge", value: 1),
  ]
  expect places(copy room, copy parcels) == "fridge low low low high"
}

const high_fridge = """
  \{
    "date": "2027-01-07",
    "compartments": [
      \{"id": "Fridge", "kind": "fridge", "size": "40x30x30", "door_height": 150},
      \{"id": "Shelf", "kind": "shelf", "size": "20x30x30", "door_height": 90}
    ],
    "households": [\{"id": "A", "reach": 120}, \{"id": "B"}],
    "parcels": [
      \{"id": "books", "household": "A", "size": "30x30x20", "arrived": "2027-01-06", "value": 90,
       "location": "Fridge"},
      \{"id": "socks", "household": "B", "size": "30x30x20", "arrived": "2027-01-06", "value": 5,
       "location": "Fridge"},
      \{"id": "milk", "household": "B", "size": "30x30x20", "arrived": "2027-01-07",
       "chilled": true}
    ]
  }
  """

const high_fridge_plan = """
  Plan for 2027-01-07: 1 to move (limit 10), 1 to put away, 0 unplaced

  MOVE (take all of these out first)
    parcel  for  place            WxDxH     note
    books   A    Fridge -> Shelf  20x30x30

  PUT AWAY
    parcel  for  place   WxDxH     note
    milk    B    Fridge  20x30x30

  STAYING
    parcel  for  place   WxDxH     note
    socks   B    Fridge  20x30x30

  PICKUP NOTICES
  To B: You have 2 parcels.
    milk: in Fridge.
    socks: in Fridge.

  To A: You have 1 parcel.
    books: now in Shelf. It was in Fridge.

  """

test "the parcel that's out of reach leaves the fridge, and the other stays" with scenarios {
  expect_plan(high_fridge, high_fridge_plan)
}

const two_fridges = """
  \{
    "date": "2027-01-07",
    "compartments": [
      \{"id": "F1", "kind": "fridge", "size": "20x30x30", "door_height": 150},
      \{"id": "F2", "kind": "fridge", "size": "20x30x30", "door_height": 150},
      \{"id": "Shelf", "kind": "shelf", "size": "20x30x30", "door_height": 90}
    ],
    "households": [\{"id": "A", "reach": 120}, \{"id": "B"}, \{"id": "C"}],
    "parcels": [
      \{"id": "books", "household": "A", "size": "30x30x20", "arrived": "2027-01-06", "value": 90,
       "location": "F2"},
      \{"id": "socks", "household": "B", "size": "30x30x20", "arrived": "2027-01-06", "value": 5,
       "location": "F1"},
      \{"id": "milk", "household": "C", "size": "30x30x20", "arrived": "2027-01-07",
       "chilled": true}
    ]
  }
  """

const two_fridges_plan = """
  Plan for 2027-01-07: 1 to move (limit 10), 1 to put away, 0 unplaced

  MOVE (take all of these out first)
    parcel  for  place        WxDxH     note
    books   A    F2 -> Shelf  20x30x30

  PUT AWAY
    parcel  for  place  WxDxH     note
    milk    C    F2     20x30x30

  STAYING
    parcel  for  place  WxDxH     note
    socks   B    F1     20x30x30

  PICKUP NOTICES
  To C: You have 1 parcel.
    milk: in F2.

  To A: You have 1 parcel.
    books: now in Shelf. It was in F2.

  """

test "books that are out of reach move in the stead of socks from another fridge" with scenarios {
  expect_plan(two_fridges, two_fridges_plan)
}
