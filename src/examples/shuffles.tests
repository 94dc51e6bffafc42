// A stored parcel is moved to another compartment, to make way for one that needs its place.
import server/scenarios
import ../samples { compartment, parcel }
import ./rooms { box, fridge, low, places, shelf, small }
import ./running { expect_plan }

test "a neighbor's parcel is moved out of the low locker for a resident who needs it" {
  parcels = [parcel("P0", "A", box, at: "low", value: 900), parcel("P1", "W", box)]
  expect places([small(), low()], copy parcels) == "small low"
  expect places([shelf(), low()], copy parcels) == "shelf low"
  expect places([small(), low()], copy parcels, max_moves: 0) == "low desk"
  expect places([low()], copy parcels) == "low desk"
}

test "a stale box makes way for the parcel that has to leave the low locker" {
  parcels = [
    parcel("P0", "A", box, at: "low"),
    parcel("P1", "B", box, at: "small", age: 7),
    parcel("P2", "W", box),
    parcel("P3", "C", box, value: 900),
  ]
  expect places([small(), low()], copy parcels, max_moves: 2) == "small back low desk"
  expect places([small(), low()], copy parcels, max_moves: 1) == "low back desk small"
}

test "dry goods leave the fridge when chilled goods need it" {
  parcels = [parcel("P0", "A", box, at: "fridge"), parcel("P1", "B", box, chilled: true)]
  expect places([fridge(), shelf()], copy parcels) == "shelf fridge"
}

test "a small stale box doesn't use up the move that a large parcel needs to make way" {
  room = [compartment("fridge", :fridge, "30x30x30"), small()]
  parcels = [
    parcel("stale", "A", "5x5x5", at: "fridge", age: 7),
    parcel("dry", "B", box, at: "fridge"),
    parcel("milk", "C", box, chilled: true),
  ]
  expect places(copy room, copy parcels, max_moves: 1) == "fridge small fridge"
}

test "a small parcel doesn't take the locker that a large one needs to make way" {
  room = [compartment("fridge", :fridge, "30x30x30"), small()]
  parcels = [
    parcel("little", "A", "5x5x5", at: "fridge"),
    parcel("dry", "B", box, at: "fridge", value: 1),
    parcel("milk", "C", box, chilled: true),
  ]
  expect places(copy room, copy parcels) == "fridge small fridge"
}

const towels_in_fridge = """
  \{
    "date": "2027-01-07",
    "compartments": [
      \{"id": "Fridge", "kind": "fridge", "size": "20x30x30", "door_height": 150},
      \{"id": "L1", "kind": "locker", "size": "30x30x20", "door_height": 150}
    ],
    "households": [\{"id": "A"}, \{"id": "B"}],
    "parcels": [
      \{"id": "towels", "household": "A", "size": "30x30x20", "arrived": "2027-01-06",
       "value": 60, "location": "Fridge"},
      \{"id": "cheese", "household": "B", "size": "30x30x20", "arrived": "2027-01-07",
       "value": 10, "chilled": true, "location": "back room"}
    ]
  }
  """

const towels_in_fridge_plan = """
  Plan for 2027-01-07: 2 to move (limit 10), 0 to put away, 0 unplaced

  MOVE (take all of these out first)
    parcel  for  place                WxDxH     note
    cheese  B    back room -> Fridge  20x30x30
    towels  A    Fridge -> L1         30x30x20

  PICKUP NOTICES
  To B: You have 1 parcel.
    cheese: now in Fridge. It was in the back room.

  To A: You have 1 parcel.
    towels: now in L1. It was in Fridge.

  """

test "dry goods leave the fridge for chilled goods from the back room" with scenarios {
  expect_plan(towels_in_fridge, towels_in_fridge_plan)
}
