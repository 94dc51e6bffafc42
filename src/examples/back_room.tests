// Which long-uncollected boxes go to the back room, and who gets the room that they leave.
import server/scenarios
import ../day { Compartment }
import ../samples { compartment, parcel }
import ./rooms { box, fridge, large, low, places, small }
import ./running { expect_plan }

test "stale boxes go to the back room, oldest first, while moves last" {
  parcels = [
    parcel("P0", "A", box, at: "large", age: 6),
    parcel("P1", "A", box, at: "large", age: 7),
    parcel("P2", "B", box, at: "small", age: 30),
    parcel("P3", "B", box, at: "fridge", age: 90, chilled: true),
  ]
  room = [small(), large(), fridge()]
  expect places(copy room, copy parcels) == "large back back fridge"
  expect places(copy room, copy parcels, max_moves: 1) == "large large back fridge"
}

test "a stale box at the desk goes straight to the back room, which isn't a move" {
  expect places([small()], [parcel("P0", "A", box, age: 7)], max_moves: 0) == "back"
}

test "a locker that a stale box has left is given out" {
  parcels = [parcel("P0", "A", box, at: "small", age: 7), parcel("P1", "B", box)]
  expect places([small()], copy parcels) == "back small"
  expect places([small()], copy parcels, max_moves: 0) == "small desk"
}

test "the one move goes to the stale box that's in the way, and not to the oldest" {
  parcels = [
    parcel("P0", "A", box, at: "small", age: 30),
    parcel("P1", "B", box, at: "low", age: 7),
    parcel("P2", "W", box),
  ]
  expect places([small(), low()], copy parcels, max_moves: 1) == "small back low"
}

test "the locker that takes the fewest moves is cleared" {
  parcels = [
    parcel("P0", "A", "9x9x9", at: "small", age: 30),
    parcel("P1", "A", "9x9x9", at: "small", age: 30),
    parcel("P2", "B", box, at: "large", age: 7),
    parcel("P3", "C", box),
  ]
  expect places([small(), large()], copy parcels, max_moves: 2) == "back small back large"
}

test "no move is spent on a box whose leaving doesn't help" {
  wide = compartment("wide", :shelf, "26x30x30")
  parcels = [
    parcel("thin", "A", "1x30x30", at: "wide", age: 7),
    parcel("thick", "A", box, at: "wide", value: 1, age: 7),
    parcel("P2", "B", box, at: "small", age: 7),
    parcel("P3", "W", box, value: 2),
    parcel("P4", "C", box, value: 1),
  ]
  room = [small(), Compartment { ..wide, door_height: 100 }]
  expect places(copy room, copy parcels, max_moves: 2) == "wide back back wide small"
}

test "the one move goes to the stale box that's large enough to let an arrival in" {
  parcels = [
    parcel("small", "A", "10x10x10", at: "shelf", age: 18),
    parcel("large", "B", "40x40x40", at: "shelf", value: 50, age: 13),
    parcel("new", "C", "40x40x40", value: 500),
  ]
  expect places([compartment("shelf", :shelf, "60x40x40")], copy parcels, max_moves: 1)
    == "shelf back shelf"
}

test "of two stale boxes that make as much room, the older one goes" {
  parcels = [
    parcel("P0", "A", box, at: "shelf", age: 7),
    parcel("P1", "B", box, at: "shelf", value: 50, age: 8),
    parcel("P2", "C", box),
  ]
  expect places([compartment("shelf", :shelf, "40x30x30")], copy parcels, max_moves: 1)
    == "shelf back shelf"
}

test "a warm parcel gets into a fridge that holds two stale boxes, and keeps a move to do so" {
  room = [compartment("fridge", :fridge, "60x40x40"), compartment("locker", :locker, "40x40x40")]
  parcels = [
    parcel("small", "A", "10x10x10", at: "fridge", age: 18),
    parcel("large", "B", "40x40x40", at: "fridge", value: 50, age: 13),
    parcel("warm", "C", "40x40x40", at: "locker", chilled: true),
  ]
  expect places(copy room, copy parcels, max_moves: 2) == "fridge back fridge"
}

test "the move of a box that turns out not to be in the way goes to an older one" {
  room = [
    compartment("low", :locker, "6x6x3", door: 90),
    compartment("shelf", :shelf, "4x3x4"),
    compartment("high", :locker, "6x3x3"),
  ]
  parcels = [
    parcel("P0", "A", "3x3x3", at: "high", age: 30),
    parcel("P1", "X", "3x3x4", at: "shelf"),
    parcel("P2", "C", "3x1x3", at: "shelf", age: 7),
    parcel("P3", "A", "1x3x4", at: "low"),
  ]
  expect places(copy room, copy parcels, max_moves: 3) == "back low shelf high"
}

const three_old_boxes = """
  \{
    "date": "2027-01-07",
    "max_moves": 1,
    "compartments": [
      \{"id": "L1", "kind": "locker", "size": "30x30x20", "door_height": 170},
      \{"id": "L2", "kind": "locker", "size": "30x30x20", "door_height": 90}
    ],
    "households": [\{"id": "A"}, \{"id": "B"}, \{"id": "C", "reach": 120}, \{"id": "D"}],
    "parcels": [
      \{"id": "boots", "household": "A", "size": "30x30x20", "arrived": "2026-12-08",
       "location": "L1"},
      \{"id": "books", "household": "B", "size": "30x30x20", "arrived": "2026-12-31",
       "location": "L2"},
      \{"id": "kettle", "household": "C", "size": "30x30x20", "arrived": "2027-01-07"},
      \{"id": "skis", "household": "D", "size": "180x20x12", "arrived": "2026-12-29"}
    ]
  }
  """

const three_old_boxes_plan = """
  Plan for 2027-01-07: 1 to move (limit 1), 2 to put away, 0 unplaced

  MOVE (take all of these out first)
    parcel  for  place            WxDxH     note
    books   B    L2 -> back room  30x30x20  uncollected for 7 days

  PUT AWAY
    parcel  for  place      WxDxH      note
    kettle  C    L2         30x30x20
    skis    D    back room  180x20x12  uncollected for 9 days

  STAYING
    parcel  for  place  WxDxH     note
    boots   A    L1     30x30x20  uncollected for 30 days

  PICKUP NOTICES
  To C: You have 1 parcel.
    kettle: in L2.

  To A: You have 1 parcel.
    boots: in L1. It has waited 30 days.

  To D: You have 1 parcel.
    skis: in the back room. It has waited 9 days. Ask at the desk.

  To B: You have 1 parcel.
    books: now in the back room. It was in L2. It has waited 7 days. Ask at the desk.

  """

test "the older box stays when the one move is needed to free a low door" with scenarios {
  expect_plan(three_old_boxes, three_old_boxes_plan)
}
