// Parcels change places with each other, when neither has anywhere else to go.
import ../samples { parcel }
import ./rooms { box, fridge, large, low, places, shelf, small }

test "a parcel that's out of reach trades lockers with a neighbor's" {
  parcels = [parcel("P0", "W", box, at: "small"), parcel("P1", "A", box, at: "low")]
  expect places([small(), low()], copy parcels, max_moves: 2) == "low small"
  expect places([small(), low()], copy parcels, max_moves: 1) == "small low"
}

test "chilled goods on a shelf trade places with dry goods in the fridge" {
  parcels = [
    parcel("P0", "A", box, at: "shelf", chilled: true),
    parcel("P1", "B", box, at: "fridge"),
  ]
  expect places([shelf(), fridge()], copy parcels) == "fridge shelf"
}

test "a whole stack that's out of reach trades lockers, and its stale box goes to the back room" {
  parcels = [
    parcel("P0", "W", "30x30x10", at: "large"),
    parcel("P1", "W", "30x30x10", at: "large"),
    parcel("P2", "W", box, at: "large", age: 7),
    parcel("P3", "A", box, at: "low"),
  ]
  expect places([large(), low()], copy parcels, max_moves: 4) == "low low back large"
}

test "a stack trades lockers with a neighbor's parcel, to have room for one more" {
  arrivals = [
    parcel("P0", "A", box, value: 3),
    parcel("P1", "B", box, value: 2),
    parcel("P2", "A", box, value: 1),
  ]
  expect places([small(), large()], copy arrivals, max_moves: 0) == "large small large"

  parcels = [
    parcel("P0", "A", box, at: "small"),
    parcel("P1", "B", box, at: "large"),
    parcel("P2", "A", box),
  ]
  expect places([small(), large()], copy parcels, max_moves: 2) == "large small large"
  expect places([small(), large()], copy parcels, max_moves: 1) == "small large desk"
}
