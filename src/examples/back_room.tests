// Which long-uncollected boxes go to the back room, and who gets the room that they leave.
import ../day { Compartment }
import ../samples { compartment, parcel }
import ./rooms { box, fridge, large, low, places, small }

test "stale boxes go to the back room, oldest first, while moves last" {
  parcels = [
    parcel("P0", "A", box, at: "large", age: 6),
    parcel("P1", "A", box, at: "large", age: 7),
    parcel("P2", "B", box, at: "small", age: 30),
    parcel("P3", "B", box, at: "fridge", age: 90, chilled: true),
  ]
  room = [small(), large(), fridge()]
  expect places(copy room, copy parcels) == "large back back fridge"
  expect places(copy room, copy parcels, max_moves: 1) == "large large back fridge"
}

test "a stale box at the desk goes straight to the back room, which isn't a move" {
  expect places([small()], [parcel("P0", "A", box, age: 7)], max_moves: 0) == "back"
}

test "a locker that a stale box has left is given out" {
  parcels = [parcel("P0", "A", box, at: "small", age: 7), parcel("P1", "B", box)]
  expect places([small()], copy parcels) == "back small"
  expect places([small()], copy parcels, max_moves: 0) == "small desk"
}

test "the one move goes to the stale box that's in the way, and not to the oldest" {
  parcels = [
    parcel("P0", "A", box, at: "small", age: 30),
    parcel("P1", "B", box, at: "low", age: 7),
    parcel("P2", "W", box),
  ]
  expect places([small(), low()], copy parcels, max_moves: 1) == "small back low"
}

test "the locker that takes the fewest moves is cleared" {
  parcels = [
    parcel("P0", "A", "9x9x9", at: "small", age: 30),
    parcel("P1", "A", "9x9x9", at: "small", age: 30),
    parcel("P2", "B", box, at: "large", age: 7),
    parcel("P3", "C", box),
  ]
  expect places([small(), large()], copy parcels, max_moves: 2) == "back small back large"
}

test "no move is spent on a box whose leaving doesn't help" {
  wide = compartment("wide", :shelf, "26x30x30")
  parcels = [
    parcel("thin", "A", "1x30x30", at: "wide", age: 7),
    parcel("thick", "A", box, at: "wide", value: 1, age: 7),
    parcel("P2", "B", box, at: "small", age: 7),
    parcel("P3", "W", box, value: 2),
    parcel("P4", "C", box, value: 1),
  ]
  room = [small(), Compartment { ..wide, door_height: 100 }]
  expect places(copy room, copy parcels, max_moves: 2) == "wide back back wide small"
}

test "the one move goes to the stale box that's large enough to let an arrival in" {
  parcels = [
    parcel("small", "A", "10x10x10", at: "shelf", age: 18),
    parcel("large", "B", "40x40x40", at: "shelf", value: 50, age: 13),
    parcel("new", "C", "40x40x40", value: 500),
  ]
  expect places([compartment("shelf", :shelf, "60x40x40")], copy parcels, max_moves: 1)
    == "shelf back shelf"
}

test "of two stale boxes that make as much room, the older one goes" {
  parcels = [
    parcel("P0", "A", box, at: "shelf", age: 7),
    parcel("P1", "B", box, at: "shelf", value: 50, age: 8),
    parcel("P2", "C", box),
  ]
  expect places([compartment("shelf", :shelf, "40x30x30")], copy parcels, max_moves: 1)
    == "shelf back shelf"
}

test "a warm parcel gets into a fridge that holds two stale boxes, and keeps a move to do so" {
  room = [compartment("fridge", :fridge, "60x40x40"), compartment("locker", :locker, "40x40x40")]
  parcels = [
    parcel("small", "A", "10x10x10", at: "fridge", age: 18),
    parcel("large", "B", "40x40x40", at: "fridge", value: 50, age: 13),
    parcel("warm", "C", "40x40x40", at: "locker", chilled: true),
  ]
  expect places(copy room, copy parcels, max_moves: 2) == "fridge back fridge"
}

test "the move of a box that turns out not to be in the way goes to an older one" {
  room = [
    compartment("low", :locker, "6x6x3", door: 90),
    compartment("shelf", :shelf, "4x3x4"),
    compartment("high", :locker, "6x3x3"),
  ]
  parcels = [
    parcel("P0", "A", "3x3x3", at: "high", age: 30),
    parcel("P1", "X", "3x3x4", at: "shelf"),
    parcel("P2", "C", "3x1x3", at: "shelf", age: 7),
    parcel("P3", "A", "1x3x4", at: "low"),
  ]
  expect places(copy room, copy parcels, max_moves: 3) == "back low shelf high"
}
