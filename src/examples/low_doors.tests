// Low doors are given to the residents who need them, and to others only as a last choice.
import ../day { Compartment }
import ../samples { parcel }
import ./rooms { box, fridge, large, low, places, shelf, small }

test "the low door goes to the resident who needs it, whatever the other parcel is worth" {
  laptop = parcel("P0", "A", box, value: 900)
  expect places([low()], [laptop, parcel("P1", "W", box)]) == "desk low"
  expect places([low(), large()], [laptop]) == "large"
  expect places([low()], [laptop]) == "low"
  expect places([large(), shelf()], [parcel("P0", "W", box)]) == "desk"
}

test "a low door isn't given to a neighbor when a stale box leaves a high one" {
  parcels = [parcel("P0", "A", box, at: "small", age: 7), parcel("P1", "B", box)]
  expect places([small(), low()], copy parcels) == "back small"
  expect places([small(), low()], copy parcels, max_moves: 0) == "small low"

  levels = [fridge(), Compartment { ..fridge(), id: "bottom", door_height: 40 }]
  goods = [parcel("P0", "A", box, at: "fridge", age: 7), parcel("P1", "B", box, chilled: true)]
  expect places(copy levels, copy goods) == "back fridge"
}
