// Low doors are given to the residents who need them, and to others only as a last choice.
import server/scenarios
import ../day { Compartment }
import ../samples { parcel }
import ./rooms { box, fridge, large, low, places, shelf, small }
import ./running { expect_plan }

test "the low door goes to the resident who needs it, whatever the other parcel is worth" {
  laptop = parcel("P0", "A", box, value: 900)
  expect places([low()], [laptop, parcel("P1", "W", box)]) == "desk low"
  expect places([low(), large()], [laptop]) == "large"
  expect places([low()], [laptop]) == "low"
  expect places([large(), shelf()], [parcel("P0", "W", box)]) == "desk"
}

test "a low door isn't given to a neighbor when a stale box leaves a high one" {
  parcels = [parcel("P0", "A", box, at: "small", age: 7), parcel("P1", "B", box)]
  expect places([small(), low()], copy parcels) == "back small"
  expect places([small(), low()], copy parcels, max_moves: 0) == "small low"

  levels = [fridge(), Compartment { ..fridge(), id: "bottom", door_height: 40 }]
  goods = [parcel("P0", "A", box, at: "fridge", age: 7), parcel("P1", "B", box, chilled: true)]
  expect places(copy levels, copy goods) == "back fridge"
}

const high_doors = """
  \{
    "date": "2027-01-07",
    "compartments": [
      \{"id": "L1", "kind": "locker", "size": "40x40x20", "door_height": 150},
      \{"id": "Shelf", "kind": "shelf", "size": "30x40x30", "door_height": 150}
    ],
    "households": [\{"id": "A"}, \{"id": "B"}, \{"id": "C", "reach": 120}, \{"id": "D"}],
    "parcels": [
      \{"id": "atlas", "household": "A", "size": "20x5x30", "arrived": "2027-01-07", "value": 90},
      \{"id": "print", "household": "B", "size": "30x30x4", "arrived": "2027-01-07", "value": 40},
      \{"id": "socks", "household": "C", "size": "10x10x10", "arrived": "2027-01-07"},
      \{"id": "plant", "household": "D", "size": "15x15x35", "arrived": "2027-01-07",
       "upright": true}
    ]
  }
  """

const high_doors_plan = """
  Plan for 2027-01-07: 0 to move (limit 10), 2 to put away, 2 unplaced

  PUT AWAY
    parcel  for  place  WxDxH    note
    atlas   A    L1     20x30x5
    print   B    Shelf  4x30x30

  UNPLACED (keep at the desk)
    parcel  for  place  WxDxH     note
    socks   C    desk   10x10x10  no door within reach
    plant   D    desk   15x15x35  no locker or shelf can hold it; this side up

  PICKUP NOTICES
  To C: You have 1 parcel.
    socks: at the desk.

  To A: You have 1 parcel.
    atlas: in L1.

  To B: You have 1 parcel.
    print: in Shelf.

  To D: You have 1 parcel.
    plant: at the desk.

  """

test "a parcel with no door in reach waits, while others are turned to fit" with scenarios {
  expect_plan(high_doors, high_doors_plan)
}
